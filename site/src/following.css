.follow { display: flex; flex-wrap: wrap; align-items: center; gap: 0.3rem; }
span { margin-inline-end: 0.3rem; }

button {
  --cloth: var(--foreground);
  border-radius: 2rem;
  background: var(--muted);
  color: var(--cloth);
}

.one { --cloth: oklch(0.78 0.15 var(--hue)); }
button[aria-pressed="true"] { background: var(--cloth); color: var(--background); }
