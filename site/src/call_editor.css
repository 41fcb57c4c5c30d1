section { outline: none; }
h2 { margin-inline-end: auto; }
.commands { display: flex; flex-wrap: wrap; gap: 0.25rem; }

.figures { display: grid; grid-template-columns: repeat(3, minmax(0, 1fr)); gap: 0.4rem; }

.figures button {
  justify-content: start;
  gap: 0.55rem;
  height: auto;
  padding: 0.3rem 0.5rem;
  background: var(--muted);
  white-space: normal;
}

.figures button:hover:not([aria-disabled="true"]) { border-color: var(--primary); }

.descriptions { display: grid; gap: 0.5rem; margin: 0; padding: 0; list-style: none; }
.descriptions li { display: flex; align-items: center; gap: 0.7rem; margin: 0; }

.round { display: grid; gap: 0.4rem; padding: 0.6rem; border-radius: 12px; background: var(--background); }
.hint { color: var(--muted-foreground); font-size: 0.85rem; }
.calls { display: flex; flex-wrap: wrap; gap: 0.35rem; min-height: 2.2rem; }

.calls :global(li) {
  gap: 0;
  padding: 0.1rem 0.15rem;
  border: 1px solid var(--border);
  border-radius: 2rem;
  background: var(--muted);
  font-weight: 600;
}

.calls :global(li:has([aria-current])) { border-color: var(--primary); color: var(--primary); }
.calls :global(li:has(.call.stumble)) { border-color: var(--left-feet); color: var(--left-feet); }
.calls button { border-radius: 50%; }

@media (width < 34rem) {
  .figures button { flex-direction: column; gap: 0.1rem; padding-inline: 0; font-size: 0.8rem; }
}
