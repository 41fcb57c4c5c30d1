svg { flex: none; width: 2.5rem; height: 2.5rem; }
path { fill: none; stroke: var(--primary); stroke-width: 15; }
circle { fill: var(--foreground); }
.still { opacity: 0.3; }
