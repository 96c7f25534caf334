.funnel {
  display: grid;
  grid-template-rows: 48px auto var(--losses-height, 1.25rem);
  align-content: start;
}

.funnel p { margin: 0; padding-inline: 12px; }

.ribbon { display: block; width: 100%; height: 48px; }
.ribbon path { transition: d 0.25s; }
.left { fill: var(--ribbon); }
.lost { fill: var(--ribbon); opacity: 0.13; }

.survivors { color: var(--muted-foreground); font-size: 0.85rem; }

.survivors strong {
  color: var(--foreground);
  font-size: 1.6rem;
  font-variant-numeric: tabular-nums;
}

.losses {
  display: flex;
  flex-wrap: wrap;
  align-content: start;
  gap: 0 8px;
  color: var(--muted-foreground);
  font-size: 0.78rem;
}

.losses button {
  height: auto;
  min-height: 0;
  color: inherit;
  font-size: inherit;
  font-weight: 400;
  text-decoration: underline dotted;
  text-underline-offset: 3px;
  white-space: nowrap;
}

.losses button:hover { color: var(--foreground); }

@media (max-width: 720px) {
  .funnel { grid-template: 22px auto / auto 1fr; align-items: baseline; }
  .ribbon { grid-column: 1 / -1; height: 22px; }
  .losses { justify-content: end; }
}
