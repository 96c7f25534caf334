.twinned { display: grid; grid-template-columns: repeat(2, minmax(0, 1fr)); }

.twinned > :global(:last-child) {
  border-inline-start: 1px solid var(--border);
  background: color-mix(in srgb, var(--good) 4%, transparent);
}

.head { padding: 8px 14px 0; }
.head :global(.axis) { margin-inline-start: var(--name-width); }
h2 { margin: 0 0 2px; font-size: 0.92rem; }
h2 small { color: var(--muted-foreground); font-size: 0.78rem; font-weight: 400; }

.no-twin {
  display: grid;
  align-items: center;
  min-height: 30px;
  margin: 0;
  padding-inline: 14px;
  color: var(--muted-foreground);
  font-size: 0.8rem;
}

/* In a narrow panel each twin goes under its match, and the two share one axis. */
@container (max-width: 900px) {
  .twinned { grid-template-columns: minmax(0, 1fr); }

  .twinned > :global(:last-child) {
    border-inline-start: 0;
    background: color-mix(in srgb, var(--good) 8%, transparent);
  }

  .twinned > .head:first-child :global(.axis) { display: none; }
}
