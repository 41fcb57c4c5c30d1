.choices { display: grid; grid-template-columns: repeat(auto-fill, minmax(3.3rem, 1fr)); gap: 0.3rem; }

.choice {
  --cloth: oklch(0.78 0.15 var(--hue));
  flex-direction: column;
  gap: 0;
  height: auto;
  padding: 0.35rem 0;
  border-bottom: 3px solid var(--cloth);
  background: var(--muted);
}

.nobody { --cloth: var(--muted-foreground); }
.choice:hover { border-color: var(--cloth); }
.choice[aria-pressed="true"] { background: var(--cloth); color: var(--background); }
.who { font-size: 0.78rem; }
strong { font-size: 1.1rem; }

.settings { display: flex; flex-wrap: wrap; gap: 0.5rem 1.25rem; }
.settings label { display: flex; align-items: center; gap: 0.5rem; }
.settings select { width: auto; }
