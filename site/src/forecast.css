.room { display: grid; grid-template-columns: minmax(0, 1fr); min-height: 8rem; }

.forecast, .spare {
  grid-area: 1 / 1;
  display: flex;
  align-items: center;
  gap: 1rem;
  padding: 0.6rem 1.1rem;
}

/* Its own words have no say in its height, so that the buttons below don't shift under a finger. */
.forecast {
  contain: size;
  border-radius: 16px;
  background: linear-gradient(110deg, #ffd98a, #ffb48c);
  color: #33190c;
}

.spare { visibility: hidden; }
[data-words]::before { content: attr(data-words); }

.count {
  --size: 3.6rem;
  min-width: 3.5rem;
  flex: none;
  font: 700 var(--size) / 1 var(--font-heading);
  text-align: center;
}

.thousands { font-size: calc(0.85 * var(--size)); }
.loop { font-weight: 600; }
.reprise { font-style: italic; font-weight: 600; }

@media (width < 34rem) {
  .count { --size: 2.6rem; }
}
