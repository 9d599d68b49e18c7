.day { display: grid; grid-template-columns: 9rem 1fr; gap: 0.75rem 1rem; align-items: start }
.day ul {
  display: grid;
  grid-template-columns: repeat(auto-fill, minmax(min(18rem, 100%), 1fr));
  gap: 0.75rem;
  margin: 0;
  padding: 0;
  list-style: none;
}

.trip {
  display: grid;
  gap: 0.25rem;
  align-content: start;
  height: 100%;
  padding: 0.75rem 1rem;
  color: inherit;
  text-decoration: none;
}
.trip:not(.sold) { border: 1px dashed var(--input); box-shadow: none; background: none }
.trip.sold { border-color: var(--success-mark) }
.trip .state { margin-top: 0.25rem }
.card.trip:hover { background: var(--muted) }
.trip small { color: var(--muted-foreground) }

@media (width < 40rem) {
  .day { grid-template-columns: 1fr }
}
