.results {
  --name-width: 124px;
  container-type: inline-size;
  min-height: 320px;
  padding-bottom: 8px;
}

.long-names { --name-width: clamp(172px, 19cqw, 260px); }
.awaiting { grid-column: 1 / -1; min-height: 0; padding: 0; }

.sentence { margin: 0; padding: 12px 14px 2px; font-weight: 600; }

.results :global([role="tablist"]) {
  flex-wrap: wrap;
  row-gap: 0;
  padding-inline: 14px;
  scroll-margin-bottom: 220px;
}

.results :global([role="tabpanel"]) { margin: 0; padding: 0; }
.results :global(.empty) { margin: 14px; }

.results :global(.heads) {
  position: sticky;
  top: 0;
  z-index: 1;
  border-bottom: 1px solid var(--border);
  background: var(--card);
}

/* A run that takes the focus is scrolled clear of those headings, which are tallest on a phone. */
.results :global(.run) { scroll-margin-top: 8rem; }

.results :global(.lanes) { margin: 0; padding: 0; list-style: none; }

.results :global(.lanes > :is(.pair, .miss)) {
  margin: 0;
  border-bottom: 1px solid color-mix(in srgb, var(--border) 55%, transparent);
}

/* On a phone, a run's name goes above its lane. */
@media (max-width: 560px) {
  .results, .long-names { --name-width: 0px; }
}
