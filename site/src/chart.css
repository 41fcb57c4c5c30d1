section { grid-column: 1 / -1; }

.rounds {
  --least-width: max(9.5rem, (var(--figures) + 1) * min(2.9rem, 10vw));
  display: grid;
  grid-template-columns: repeat(auto-fit, minmax(min(100%, var(--least-width)), 1fr));
  row-gap: 0.75rem;
}
