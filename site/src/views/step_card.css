.step { display: flex; flex-wrap: wrap; align-items: center; gap: 6px 10px; padding: 6px 12px 0; }

header {
  display: flex;
  flex-basis: 100%;
  align-items: center;
  justify-content: space-between;
  margin-inline: 20px -8px;
}

.order {
  color: var(--muted-foreground);
  font-size: 0.72rem;
  font-weight: 600;
  letter-spacing: 0.06em;
  text-transform: uppercase;
}

.step :global(.kind) {
  --event-size: 26px;
  flex: 1 1 auto;
  justify-content: start;
  gap: 7px;
  min-width: min(150px, 100%);
  height: auto;
  min-height: 36px;
  padding-block: 2px;
  padding-inline-start: 4px;
  border: 1.5px solid color-mix(in srgb, var(--kind) 55%, var(--card));
  border-radius: 99px;
  background-color: color-mix(in srgb, var(--kind) 10%, var(--card));
  font-weight: 600;
}

.name { flex: 1; line-height: 1.1; text-align: start; white-space: normal; }

.segmented button { min-height: 26px; height: 26px; padding-inline: 6px; font-size: 0.78rem; }

.clause { flex: 1 1 190px; margin: 0; color: var(--muted-foreground); font-size: 0.85rem; }

.clause input {
  display: inline-block;
  width: 2.4em;
  height: 26px;
  min-height: 0;
  padding: 0;
  color: var(--foreground);
  font-weight: 600;
  text-align: center;
}

.forbidden { flex: 1 1 110px; }

input[type="range"] { flex: 1 1 130px; width: 0; height: 20px; min-height: 0; }

.step :global(.between) {
  --event-size: 18px;
  flex-basis: 100%;
  flex-wrap: wrap;
  justify-content: start;
  gap: 2px 5px;
  height: auto;
  min-height: 28px;
  padding: 3px 8px;
  border: 1px dashed var(--input);
  background: none;
  box-shadow: none;
  font-size: 0.82rem;
  font-weight: 400;
  text-align: start;
  white-space: normal;
}
