.file-form {
  display: grid;
  grid-template-columns: repeat(auto-fit, minmax(min(340px, 100%), 1fr));
  gap: 4px 28px;
  padding: 12px 14px;
  border-top: 1px solid var(--border);
}

p, pre { margin: 0 0 10px; }
pre { overflow-x: auto; }
dl { display: block; margin: 0; }
dt { color: var(--foreground); font-weight: 600; }
dd { margin: 0 0 6px; }
