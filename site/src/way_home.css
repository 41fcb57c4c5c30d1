section { grid-column: 1 / -1; outline: none; }

form { display: flex; flex-flow: row wrap; align-items: center; gap: 0.5rem 0.75rem; max-width: none; }
label { display: flex; align-items: center; gap: 0.5rem; }
input { width: 4.5rem; }
[role="status"] { min-height: 1lh; }
.trouble { color: var(--left-feet); }

ol {
  display: grid;
  grid-template-columns: repeat(auto-fill, minmax(min(100%, 13.5rem), 1fr));
  gap: 0.4rem;
  margin: 0;
  padding: 0;
  list-style: none;
}

li { display: grid; margin: 0; }

.offer {
  justify-content: space-between;
  gap: 0.75rem;
  height: auto;
  min-height: 2.75rem;
  padding: 0.4rem 0.7rem;
  background: var(--muted);
  text-align: start;
  white-space: normal;
}

.offer:hover { border-color: var(--primary); }
.offer strong { color: var(--primary); white-space: nowrap; }

@media (width < 62rem) {
  [role="status"] { flex-basis: 100%; }
}
