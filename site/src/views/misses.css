.intro {
  display: flex;
  flex-wrap: wrap;
  align-items: center;
  gap: 8px 16px;
  padding: 10px 14px 4px;
}

.intro p { flex: 1 1 300px; margin: 0; color: var(--muted-foreground); font-size: 0.85rem; }

.miss { display: grid; grid-template-columns: minmax(0, 1fr) 300px; align-items: center; }
.scale { padding: 6px 14px 0 calc(14px + var(--name-width)); }
.reason { margin: 0; padding-inline: 8px 14px; font-size: 0.8rem; }

@container (max-width: 760px) {
  .miss { grid-template-columns: minmax(0, 1fr); }
  .reason { padding: 0 14px 8px; }
}
