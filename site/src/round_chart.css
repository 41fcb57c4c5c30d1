.round-chart { display: block; padding: 0; border-radius: 10px; cursor: pointer; }
.round-chart:hover, .round-chart[aria-current] { background: rgb(255 255 255 / 0.06); }
.round-chart > svg { display: block; width: 100%; overflow: visible; }

.title { display: flex; justify-content: center; gap: 0.5rem; padding: 0.45rem 0; font-weight: 600; }
.title span { display: flex; align-items: center; gap: 0.2rem; font-size: 0.8rem; }
.backward { color: var(--left-feet); }
.home { color: var(--primary); }

.head-row { fill: var(--primary); opacity: 0.13; }
.stumble { fill: var(--left-feet); opacity: 0.22; }
.playhead { fill: var(--foreground); }

.route {
  fill: none;
  stroke: oklch(0.78 0.15 var(--hue));
  stroke-width: 2.5;
  vector-effect: non-scaling-stroke;
}

.bead { overflow: visible; }
.bead, .tone { fill: oklch(0.78 0.15 var(--hue)); }
.bead text { fill: var(--background); font-size: 11px; font-weight: 700; text-anchor: middle; }

.staff {
  margin-block: 0.5rem;
  border-inline-end: 1px solid var(--muted-foreground);
  background: repeating-linear-gradient(var(--border) 0 1px, transparent 1px 17.75px);
}

.sounding { stroke: white; stroke-width: 3; }
.route.faded { opacity: 0.25; }
:is(.bead, .tone).faded { fill: oklch(0.55 0.07 var(--hue)); }
