.transport { display: flex; flex: 1 1 320px; align-items: center; gap: 12px; }
button { width: 90px; }
input { flex: 1; width: 0; }
.now { width: 4.4em; font-variant-numeric: tabular-nums; font-weight: 600; text-align: end; }
