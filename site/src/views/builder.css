.builder { grid-column: 1 / -1; overflow: hidden; }

.tray {
  display: flex;
  align-items: center;
  gap: 12px;
  min-height: 49px;
  outline: none;
  padding: 10px 14px;
  border-bottom: 1px solid var(--border);
}

.tray h2 { flex: none; margin: 0; font-size: 0.85rem; }
.tray p { margin: 0; color: var(--muted-foreground); font-size: 0.85rem; }
.chips { display: flex; flex-wrap: wrap; gap: 4px; }

.chip {
  --event-size: 20px;
  gap: 4px;
  height: auto;
  min-height: 0;
  padding: 3px 7px 3px 3px;
  border: 1px solid color-mix(in srgb, var(--kind) 30%, var(--card));
  border-radius: 99px;
  background: color-mix(in srgb, var(--kind) 7%, var(--card));
  box-shadow: none;
  font-size: 0.77rem;
}

.chip:hover { background: color-mix(in srgb, var(--kind) 20%, var(--card)); }

.track { display: flex; overflow-x: auto; outline: none; }

.source {
  display: flex;
  flex: 0 0 112px;
  flex-direction: column;
  justify-content: space-between;
  gap: 10px;
  padding-bottom: 8px;
}

.source > p {
  display: grid;
  gap: 6px;
  margin: 0;
  padding: 14px;
  color: var(--muted-foreground);
  font-size: 0.85rem;
}

.source > p :global(svg) { width: 30px; height: 30px; stroke-width: 1.5; }

.invitation {
  display: grid;
  flex: 1;
  place-items: center;
  margin: 14px;
  border: 1.5px dashed var(--border);
  border-radius: var(--radius);
  color: var(--muted-foreground);
}

.track :global(.steps) {
  display: flex;
  flex: 1;
  flex-wrap: nowrap;
  gap: 0;
  min-width: 0;
  margin: 0;
  padding: 0;
}

.track :global(.sortable-row) {
  position: relative;
  display: flex;
  flex: 1 0 187px;
  flex-direction: column;
  align-items: stretch;
  justify-content: space-between;
  gap: 8px;
  min-width: 0;
  padding: 0 0 8px;
  border: 0;
  border-inline-start: 1px solid var(--border);
  border-radius: 0;
  background: var(--card);
}

.track :global(.sortable-handle) { position: absolute; top: 3px; left: 1px; margin: 0; }

/* In narrow cards the losses take two lines. Every card leaves room, so that the ribbon stays level. */
.track:has(:global(.sortable-row:nth-child(5))) { --losses-height: 2.3rem; }

@media (max-width: 1120px) {
  .track { --losses-height: 2.3rem; }
}

@media (max-width: 720px) {
  .tray, .track { flex-direction: column; }
  .tray { align-items: stretch; gap: 6px; }
  .source { flex-basis: auto; }
  .source > p { display: none; }
  .invitation { padding: 20px; }
  .track :global(.steps) { flex-wrap: wrap; }

  .track :global(.sortable-row) {
    flex-basis: 100%;
    border-inline-start: 0;
    border-top: 1px solid var(--border);
  }
}
