.floor {
  display: block;
  width: min(100%, max(22rem, 100dvh - 16rem));
  margin-inline: auto;
  user-select: none;
}

.name { fill: var(--foreground); font-size: 13px; font-weight: 600; text-anchor: middle; }

/* Tracks lie at the dancers' feet. */
.track {
  fill: none;
  stroke: oklch(0.78 0.15 var(--hue) / 0.75);
  stroke-width: 4.5;
  stroke-linecap: round;
  stroke-dasharray: 1 11;
  translate: 0 34px;
}

.guest { cursor: pointer; }
.faded:not(:has(:global(.singing))) { opacity: 0.55; }
