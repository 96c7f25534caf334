.clues {
  display: flex;
  flex-wrap: wrap;
  align-items: center;
  gap: 6px 10px;
  padding: 8px 14px;
  border-bottom: 1px solid var(--border);
}

h2 { display: grid; margin: 0; font-size: 0.85rem; line-height: 1.25; }
h2 small { color: var(--muted-foreground); font-size: 0.72rem; font-weight: 400; }

.clue {
  flex-wrap: wrap;
  justify-content: start;
  gap: 4px 8px;
  height: auto;
  padding: 5px 10px 5px 6px;
  border: 1px solid var(--border);
  background: none;
  box-shadow: none;
  font-size: 0.82rem;
}

.clue:hover, .clue[aria-pressed="true"] { border-color: var(--kind); }

.clue[aria-pressed="true"] {
  background: color-mix(in srgb, var(--kind) 12%, var(--card));
  color: inherit;
}

.side {
  display: grid;
  gap: 2px;
  min-width: 100px;
  color: var(--muted-foreground);
  font-size: 0.72rem;
  font-weight: 400;
  line-height: 1.2;
  text-align: start;
}

.bar { height: 4px; overflow: hidden; border-radius: 2px; background: var(--border); }
.bar span { display: block; height: 100%; background: var(--kind); }

@media (max-width: 560px) {
  .clue { flex: 1 1 100%; }
  .clue strong { flex: 1 1 80%; text-align: start; }
  .side { flex: 1; }
}
