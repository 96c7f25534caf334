.event {
  position: relative;
  display: inline-grid;
  flex: none;
  place-items: center;
  width: var(--event-size, 22px);
  height: var(--event-size, 22px);
  border-radius: 50%;
  background: var(--kind);
  color: var(--card);
}

.event :global(svg) { width: 62%; height: 62%; stroke-width: 2.5; }

.faint { background: color-mix(in srgb, var(--kind) 20%, var(--card)); color: var(--kind); }

.absent { background: var(--card); color: var(--kind); box-shadow: inset 0 0 0 1.5px var(--kind); }

.absent::after {
  content: "";
  position: absolute;
  width: 100%;
  height: 1.5px;
  background: var(--kind);
  rotate: -45deg;
}

.question {
  border: 1.5px dashed var(--muted-foreground);
  background: var(--card);
  color: var(--foreground);
  font-size: 0.78rem;
  font-weight: 700;
  line-height: 1;
}
