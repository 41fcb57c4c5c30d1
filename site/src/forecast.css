/* Its height is steady, so that the figures below don't shift under the pointer. */
.forecast {
  display: flex;
  align-items: center;
  gap: 1rem;
  min-height: 8rem;
  padding: 0.6rem 1.1rem;
  border-radius: 16px;
  background: linear-gradient(110deg, #ffd98a, #ffb48c);
  color: #33190c;
}

.count {
  --size: 3.6rem;
  min-width: 3.5rem;
  flex: none;
  font: 700 var(--size) / 1 var(--font-heading);
  text-align: center;
}

.thousands { font-size: calc(0.85 * var(--size)); }
.loop { font-weight: 600; }
.reprise { font-style: italic; font-weight: 600; }

@media (width < 34rem) {
  .forecast { min-height: 9.25rem; }
  .count { --size: 2.6rem; }
}

@media (width < 24rem) {
  .forecast { min-height: 12.25rem; }
}
