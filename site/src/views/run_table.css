.all-runs { --background: var(--card); padding: 12px 14px 4px; font-size: 0.9rem; }
