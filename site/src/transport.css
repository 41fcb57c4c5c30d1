.transport {
  display: flex;
  flex-wrap: wrap;
  align-items: center;
  justify-content: center;
  gap: 0.5rem;
}

button { min-height: 2.6rem; border-radius: 2rem; }
.play { width: 9.2rem; font-size: 1rem; font-weight: 700; }
.tempo { display: flex; align-items: center; gap: 0.5rem; margin-inline-start: 0.5rem; }
.tempo input { width: 6.5rem; }
