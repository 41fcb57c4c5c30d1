.figurine {
  --cloth: oklch(0.78 0.15 var(--hue));
  stroke-linecap: round;
  stroke-linejoin: round;
  transition: transform 260ms ease-out;
}

.singing {
  transform: translateY(-7px) scale(1.16);
  transition-duration: 60ms;
}

.smock { fill: var(--cloth); stroke: var(--cloth); stroke-width: 3; }
.arms { fill: none; stroke: var(--cloth); stroke-width: 5; }
.legs { stroke: #ecd9c0; stroke-width: 3.5; }
.shoes { stroke: #1d1220; stroke-width: 6; }
.both-left { stroke: #ff5540; stroke-width: 8; }
.note { fill: #22142b; font-size: 12px; font-weight: 700; text-anchor: middle; }
.party-hat { fill: #ff5540; stroke: #fff3d8; stroke-width: 1.5; }

.complexion-0 { --skin: #e3ab7f; --hair: #2c1a1c; }
.complexion-1 { --skin: #f9d9bd; --hair: #d0762f; }
.complexion-2 { --skin: #b0744c; --hair: #1a1115; }
.complexion-3 { --skin: #efc59a; --hair: #ded6d0; }
.skin { fill: var(--skin); }
.hair { fill: var(--hair); }
.features { fill: none; stroke: #22142b; stroke-width: 2.8; }
.smile { stroke-width: 1.5; }
.mouth { fill: #5c1526; }

@media (prefers-reduced-motion: reduce) {
  .singing { transform: none; }
}
