.key { --event-size: 18px; display: flex; flex-wrap: wrap; gap: 7px 0; padding-inline: 10px; }

p {
  display: flex;
  flex: 1 1 170px;
  align-items: center;
  gap: 8px;
  margin: 0;
  color: var(--muted-foreground);
  font-size: 0.8rem;
}

.sample { display: grid; place-items: center; width: 26px; }
.spoiler > :global(*) { outline: 2px solid var(--foreground); outline-offset: 1px; }
.tick { height: 6px; border-left: 2px solid var(--kind); }
.standing { width: 24px; border-top: 3px dotted var(--bad); }

.unlogged {
  width: 24px;
  height: 18px;
  border-left: 2px solid var(--muted-foreground);
  background: repeating-linear-gradient(135deg, var(--input) 0 1px, transparent 1px 5px);
}

.finished { height: 18px; border-left: 4px double var(--muted-foreground); }

@media (max-width: 1000px) {
  .key { order: 1; }
}
