section { grid-column: 1 / -1; }

ul {
  display: grid;
  grid-template-columns: repeat(auto-fit, minmax(min(100%, 19rem), 1fr));
  gap: 0.9rem 1.5rem;
  margin: 0;
  padding: 0;
}

li { display: flex; gap: 0.75rem; margin: 0; }

.stamp {
  display: grid;
  flex: none;
  place-items: center;
  width: 2.6rem;
  height: 2.6rem;
  border: 2px dashed var(--border);
  border-radius: 50%;
  color: var(--muted-foreground);
}

.stamped .stamp { border: none; background: var(--primary); color: var(--background); }
.stamped strong { color: var(--primary); }
