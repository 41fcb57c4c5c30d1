.boards { stroke: #a06c45; stroke-width: 4; }
.seam { stroke: #1e0f14; stroke-opacity: 0.28; stroke-width: 1.5; }
.lantern { fill: var(--lamplight); }
.head-sign path { fill: var(--primary); stroke: var(--primary); stroke-width: 3; stroke-linejoin: round; }

.head-sign text {
  fill: var(--primary-foreground);
  font-size: 15px;
  font-weight: 700;
  letter-spacing: 2px;
  text-anchor: middle;
}

.rug {
  fill: oklch(0.78 0.15 var(--hue) / 0.4);
  stroke: oklch(0.78 0.15 var(--hue));
  stroke-width: 1.5;
}
