main {
  display: grid;
  grid-template-columns: minmax(0, 1fr) minmax(0, 35rem);
  gap: 1rem 2rem;
  max-width: 82rem;
  margin-inline: auto;
  padding: 1rem clamp(0.75rem, 3vw, 2rem) 3rem;
}

header {
  grid-column: 1 / -1;
  display: flex;
  flex-wrap: wrap;
  align-items: center;
  justify-content: space-between;
  gap: 0.5rem 1rem;
}

h1 { font-size: clamp(1.6rem, 4vw, 2.1rem); }
h1 em { color: var(--left-feet); }
hgroup p { color: var(--muted-foreground); }

.stage, .desk {
  display: grid;
  grid-template-columns: minmax(0, 1fr);
  align-content: start;
  gap: 0.65rem;
}

@media (width < 62rem) {
  main { grid-template-columns: minmax(0, 1fr); }
}
