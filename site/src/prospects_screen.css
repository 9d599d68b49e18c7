.due {
  display: flex;
  flex-wrap: wrap;
  gap: 0.5rem 2rem;
  align-items: center;
  padding: 0.75rem 1rem;
  border-radius: var(--radius);
  background: var(--warning-soft);
}
.due h2 { display: flex; gap: 0.5rem; align-items: center; margin: 0; font-size: 1rem }
.due a { color: inherit; text-decoration: none }
.due a:hover strong { text-decoration: underline }
.due small { display: block; color: var(--muted-foreground) }
.due .badge { margin-inline-start: 0.5rem; height: auto; white-space: normal; overflow-wrap: anywhere }
