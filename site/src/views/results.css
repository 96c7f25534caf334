.results { --name-width: 132px; }

.scale { padding-inline: calc(14px + var(--name-width)) 14px; }
ul { margin: 0; padding: 0; list-style: none; }
