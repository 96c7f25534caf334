.inspector {
  width: min(1080px, 100vw - 20px);
  max-width: none;
  max-height: calc(100dvh - 24px);
  padding: 14px 20px 20px;
  overflow-wrap: anywhere;
}

.inspector.single { width: min(680px, 100vw - 20px); }

header {
  display: flex;
  flex-wrap: wrap;
  align-items: center;
  justify-content: space-between;
  gap: 8px 24px;
  margin: 0 0 14px;
}

/* Each side has its run's name in full. */
h2 {
  max-width: min(28em, 100% - 64px);
  margin: 0;
  overflow: hidden;
  font-size: 1.1rem;
  text-overflow: ellipsis;
  white-space: nowrap;
}

h3 { margin: 0; font-size: 1rem; }

.sides {
  display: grid;
  grid-template-columns: repeat(auto-fit, minmax(min(340px, 100%), 1fr));
  gap: 24px 28px;
}

article { min-width: 0; }
.facts { margin: 2px 0 8px; color: var(--muted-foreground); font-size: 0.85rem; }

ol { margin: 0; padding: 0; list-style: none; }

.when {
  color: var(--muted-foreground);
  font-size: 0.8rem;
  font-variant-numeric: tabular-nums;
  white-space: nowrap;
}

.attempt {
  display: grid;
  grid-template-columns: 60px minmax(0, 1fr);
  align-items: center;
  margin: 0;
  padding-inline: 6px 10px;
  border-bottom: 1px solid var(--border);
}

.attempt strong { font-size: 0.8rem; }
.fate { grid-column: 2; margin: -7px 0 5px; color: var(--muted-foreground); font-size: 0.78rem; }
.replayed { background: color-mix(in srgb, var(--ribbon) 10%, transparent); }
.fate.completed { color: var(--foreground); font-weight: 600; }

.more { margin-top: 10px; }

details { margin-top: 10px; font-size: 0.85rem; }
.log { --event-size: 18px; columns: 190px; }

/* Times have from one to three places, and their badges should still line up. */
.log .when { min-width: 7ch; }

.log li {
  display: flex;
  align-items: center;
  gap: 6px;
  margin: 0;
  padding-block: 2px;
  break-inside: avoid;
}

.caveat { margin: 12px 0 0; color: var(--muted-foreground); font-size: 0.78rem; }

@media (max-width: 720px) {
  .inspector { padding-inline: 12px; }

  header {
    position: sticky;
    top: -14px;
    z-index: 1;
    padding-block: 6px;
    background: var(--popover);
  }

  header :global(.transport) { order: 1; flex-basis: 100%; }
}
