.who { display: flex; gap: 0.75rem; align-items: center; padding-block: 0.25rem }
.who a { font-weight: 600 }
.who .loss { display: flex; gap: 0.3rem; color: var(--destructive) }
.loss :global(svg) { flex: none; width: 1rem; height: 1.2rem }

/* A place is drawn like a mile marker. */
.place {
  flex: none;
  min-width: 1.9rem;
  padding: 0.3rem 0.25rem;
  border-radius: 0.35rem;
  font-weight: 700;
  text-align: center;
  color: var(--primary-foreground);
  background: var(--primary);
}
.place.unplaced { color: var(--muted-foreground); background: var(--secondary) }

.miles { display: inline-flex; gap: 0.6rem; align-items: center }
.bar { width: 6rem; height: 0.5rem; border-radius: 1rem; background: var(--secondary) }
.bar span { display: block; height: 100%; border-radius: inherit; background: var(--chart-1) }

.chance { display: flex; gap: 0.25rem; align-items: baseline; padding-block: 0.2rem }
.chance b { flex: none; width: 2.1rem; font-weight: 600 }
