.logs { grid-column: 1 / -1; outline: none; font-size: 0.85rem; }

.bar { display: flex; flex-wrap: wrap; align-items: center; gap: 6px; padding: 7px 14px; }

.which { flex: 1 1 220px; margin: 0; color: var(--muted-foreground); overflow-wrap: anywhere; }
.which strong { color: var(--foreground); }

.refusal { display: block; grid-column: 1 / -1; margin: 0; scroll-margin: 70px; overflow-wrap: anywhere; }
.refusal header { display: flex; align-items: center; justify-content: space-between; gap: 12px; }
.refusal header button { flex: none; }
.refusal ul { margin: 6px 0 0; padding: 0; list-style: none; }
.refusal :is(li, p) { margin: 2px 0 0; }

.unsearched { display: flex; flex-wrap: wrap; gap: 2px 14px; padding: 7px 14px; border-top: 1px solid var(--border); }
.unsearched h2 { margin: 0; font-size: inherit; line-height: inherit; }
.names { flex: 1 1 220px; min-width: 0; max-height: 8.5em; overflow-y: auto; }
.names ul { margin: 0; padding: 0; list-style: none; }
.name { margin: 0; overflow-wrap: anywhere; }
.name span { color: var(--muted-foreground); }
