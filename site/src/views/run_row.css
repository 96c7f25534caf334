.run {
  display: grid;
  grid-template-columns: var(--name-width) minmax(0, 1fr);
  align-items: center;
  gap: 0;
  width: 100%;
  padding: 0 14px;
  border: 0;
  border-radius: 0;
  outline-offset: -2px;
  text-align: start;
  cursor: pointer;
}

.run:hover { background: color-mix(in srgb, var(--ribbon) 13%, transparent); }

.about { display: grid; min-width: 0; line-height: 1.25; white-space: nowrap; }
.title, .setting { padding-inline-end: 6px; }
.title { display: flex; align-items: baseline; gap: 5px; overflow: hidden; }
.beginning, .ending, .setting { overflow: hidden; text-overflow: ellipsis; }

/* A name that doesn't fit drops to a hidden second line, and the shortened one fills the first. */
.run-name {
  display: flex;
  flex: 1 0 min-content;
  flex-wrap: wrap;
  max-width: max-content;
  height: 1lh;
  overflow: clip;
  font-size: 0.85rem;
  font-variant-numeric: tabular-nums;
}

.shortened { display: flex; flex-grow: 1; width: 0; overflow: hidden; }

/* Only its end can't break, so a name always gets that much room, even at the ending's expense. */
.id { overflow-wrap: anywhere; white-space: normal; }
.id span { white-space: nowrap; }

small { color: var(--muted-foreground); font-size: 0.72rem; font-weight: 400; }
.ending.delivered { color: var(--good); }
.ending.rescued { color: var(--bad); }

@media (max-width: 560px) {
  .run { grid-template-columns: minmax(0, 1fr); }

  .about {
    grid-auto-flow: column;
    align-items: baseline;
    justify-content: space-between;
    gap: 12px;
    padding-top: 6px;
  }

  .title, .setting { padding-inline-end: 0; }
}
