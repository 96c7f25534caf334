.facets { display: grid; gap: 16px; padding: 14px; }

fieldset {
  display: grid;
  gap: 9px;
  align-content: start;
  min-width: 0;
  margin: 0;
  padding: 0;
  border: 0;
}

legend {
  display: flex;
  align-items: baseline;
  justify-content: space-between;
  width: 100%;
  margin-bottom: 8px;
  padding: 0;
  font-weight: 600;
}

legend small { color: var(--muted-foreground); font-weight: 400; }

.facet {
  display: grid;
  grid-template-columns: auto minmax(0, 1fr) auto;
  align-items: center;
  gap: 3px 7px;
  font-size: 0.85rem;
  font-weight: 400;
  overflow-wrap: anywhere;
  cursor: pointer;
}

.facet input { margin: 0; }

.share { color: var(--muted-foreground); font-size: 0.78rem; font-variant-numeric: tabular-nums; }
.share strong { color: var(--foreground); }

.bar {
  grid-column: 2 / -1;
  height: 5px;
  overflow: hidden;
  border-radius: 3px;
  background: var(--muted);
}

.bar span { display: block; height: 100%; background: var(--ribbon); transition: width 0.25s; }

@media (max-width: 1000px) {
  .facets { grid-template-columns: repeat(auto-fit, minmax(155px, 1fr)); gap: 12px 20px; }
  .facets > button { grid-column: 1 / -1; }
  .facets > button:disabled { display: none; }
}
