.boards { stroke: #a06c45; stroke-width: 4; }
.seam { stroke: #1e0f14; stroke-opacity: 0.28; stroke-width: 1.5; }
.lantern { fill: var(--lamplight); }
.head-sign path { fill: var(--primary); stroke: var(--primary); stroke-width: 3; stroke-linejoin: round; }

.head-sign text {
  fill: var(--primary-foreground);
  font-size: 15px;
  font-weight: 700;
  letter-spacing: 2px;
  text-anchor: middle;
}

.rug {
  fill: oklch(0.78 0.15 var(--hue) / 0.4);
  stroke: oklch(0.78 0.15 var(--hue));
  stroke-width: 1.5;
}

.confetti {
  fill: oklch(0.82 0.16 var(--hue));
  opacity: 0;
  pointer-events: none;
}

@media (prefers-reduced-motion: no-preference) {
  .confetti { animation: burst 2.8s cubic-bezier(0.1, 0.7, 0.3, 1); }
}

@keyframes burst {
  from, 70% { opacity: 1; }
  to { transform: translateY(var(--reach)) rotate(700deg); }
}
