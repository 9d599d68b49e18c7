.who { display: flex; gap: 0.75rem; align-items: center }
.who a { font-weight: 600 }
.who .loss { display: flex; gap: 0.3rem; color: var(--destructive) }
.loss :global(svg) { flex: none; width: 1rem; height: 1.2rem }

/* A place is drawn like a mile marker. */
.place {
  flex: none;
  min-width: 1.9rem;
  padding: 0.3rem 0.25rem;
  border-radius: 0.35rem;
  font-weight: 700;
  text-align: center;
  color: var(--primary-foreground);
  background: var(--primary);
}
.place.unplaced { color: var(--muted-foreground); background: var(--secondary) }

.miles { display: inline-flex; gap: 0.6rem; align-items: center }
.bar { width: 6rem; height: 0.5rem; border-radius: 1rem; background: var(--secondary) }
.bar span { display: block; height: 100%; border-radius: inherit; background: var(--chart-1) }

.chance { padding-block: 0.1rem }
.chance b { display: inline-block; min-width: 2.1rem; font-weight: 600 }

.due {
  display: flex;
  flex-wrap: wrap;
  gap: 0.5rem 2rem;
  align-items: center;
  padding: 0.75rem 1rem;
  border-radius: var(--radius);
  background: var(--warning-soft);
}
.due h2 { display: flex; gap: 0.5rem; align-items: center; font-size: 1rem }
.due a { color: inherit; text-decoration: none }
.due a:hover strong { text-decoration: underline }
.due small { display: block; color: var(--muted-foreground) }
