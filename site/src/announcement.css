/* Its height is steady, so that the buttons below don't shift under the pointer. */
.announcement { container-type: inline-size; text-align: center; }

.headline {
  color: var(--lamplight);
  font: italic 600 min(5.2cqw, 1.55rem) / 1.3 var(--font-heading);
}

.stumble { color: var(--left-feet); }
.detail { color: var(--muted-foreground); font-size: min(1em, 3.4cqw); }

/* This is in em, since a touch screen has larger text. */
@container (width < 41.2em) {
  .detail { min-height: 2lh; }
}
