.all-runs { --background: var(--card); padding: 12px 14px 4px; font-size: 0.9rem; }

/* A long name wraps, so that the verdicts stay in sight. */
.name {
  display: inline-block;
  width: max-content;
  max-width: 9em;
  height: auto;
  overflow-wrap: anywhere;
  text-align: start;
  white-space: normal;
}
