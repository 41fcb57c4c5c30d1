.announcement { text-align: center; }

.headline {
  color: var(--lamplight);
  font: italic 600 clamp(1.15rem, 4.6vw, 1.55rem) / 1.3 var(--font-heading);
}

.stumble { color: var(--left-feet); }
.detail { color: var(--muted-foreground); font-size: min(1em, 3.2vw); }
