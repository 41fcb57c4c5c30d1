.floor {
  display: block;
  width: min(100%, max(22rem, 100dvh - 16rem));
  margin-inline: auto;
  user-select: none;
}

.name { fill: var(--foreground); font-size: 13px; font-weight: 600; text-anchor: middle; }
