/* It fills the window, so that a file can be dropped anywhere. */
.page { --gutter: max(20px, (100% - 1480px) / 2); min-height: 100dvh; }

.masthead {
  display: flex;
  align-items: center;
  gap: 12px;
  padding: 10px var(--gutter);
  background: #171b22;
  color: var(--foreground);
}

.logo {
  display: grid;
  flex: none;
  place-items: center;
  width: 38px;
  height: 38px;
  border-radius: 10px;
  background: #f5a524;
  color: #171b22;
}

.logo :global(svg) { width: 24px; height: 24px; }

h1 { margin: 0; font-size: 1.15rem; line-height: 1.25; }
hgroup p { margin: 0; color: var(--muted-foreground); font-size: 0.85rem; }

.tools { display: flex; gap: 4px; margin-inline-start: auto; }

main {
  display: grid;
  grid-template-columns: 210px minmax(0, 1fr);
  align-items: start;
  gap: 14px;
  padding: 14px var(--gutter) 40px;
}

/* With 20 floors and 20 loads it's taller than the window. */
.sidebar {
  position: sticky;
  top: 14px;
  display: grid;
  gap: 14px;
  max-height: calc(100dvh - 28px);
  overflow-y: auto;
}

@media (max-width: 1000px) {
  .sidebar { display: contents; }
  main { grid-template-columns: minmax(0, 1fr); }
}

@media (max-width: 720px) {
  .page { --gutter: 10px; }
  .masthead { flex-wrap: wrap; }
  hgroup { flex: 1 1 70%; }
  .tools { margin-inline-start: 0; }
}
