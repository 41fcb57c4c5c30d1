.round-chart {
  display: grid;
  grid-template: auto 1fr auto auto / minmax(0, 1fr);
  gap: 0;
  padding: 0;
  border-radius: 10px;
  cursor: pointer;
}

.round-chart:hover, .round-chart[aria-current] { background: rgb(255 255 255 / 0.06); }
.round-chart > svg { display: block; width: 100%; overflow: visible; }

.title {
  display: flex;
  flex-wrap: wrap;
  justify-content: center;
  gap: 0 0.5rem;
  padding: 0.45rem 0;
  font-weight: 600;
}

.title span { display: flex; align-items: center; gap: 0.2rem; font-size: 0.8rem; }
.backward { color: var(--left-feet); }
.home { color: var(--primary); }
.loop { flex-basis: 100%; justify-content: center; color: var(--loop); }

/* The rounds of a loop join up under one bar. */
.in-loop .title { box-shadow: inset 0 3px var(--loop); }

.column-names {
  display: grid;
  grid-template-columns: repeat(var(--columns), minmax(0, 1fr));
  align-items: end;
  align-self: end;
  color: var(--muted-foreground);
}

.column-name { container-type: inline-size; display: grid; justify-content: center; padding-bottom: 0.25rem; }
.column-name span { font-size: min(0.75rem, 22cqw); line-height: 1.15; text-align: center; }
.reversed { color: var(--left-feet); }

/* A name that has no room to lie across its column runs up it. */
@container (width < 2.85rem) {
  .column-name span {
    font-size: 0.75rem;
    white-space: nowrap;
    writing-mode: vertical-rl;
    rotate: 180deg;
  }
}

.head-row { fill: var(--primary); opacity: 0.13; }
.stumble { fill: var(--left-feet); opacity: 0.22; }
.playhead { fill: var(--foreground); }

.route {
  fill: none;
  stroke: oklch(0.78 0.15 var(--hue));
  stroke-width: 2.5;
  vector-effect: non-scaling-stroke;
}

.bead { overflow: visible; }
.bead, .tone { fill: oklch(0.78 0.15 var(--hue)); }
.bead text { fill: var(--background); font-size: 11px; font-weight: 700; text-anchor: middle; }

.staff {
  margin-block: 0.5rem;
  border-inline-end: 1px solid var(--muted-foreground);
  background: repeating-linear-gradient(var(--border) 0 1px, transparent 1px 17.75px);
}

.sounding { stroke: white; stroke-width: 3; }
.route.faded { opacity: 0.25; }
:is(.bead, .tone).faded { fill: oklch(0.55 0.07 var(--hue)); }
