.filled { background: var(--chart-1) }
.reachable { background: #e8b42a }

dt i { display: inline-block; width: 0.65rem; height: 0.65rem; margin-inline-end: 0.4rem; border-radius: 2px }

.road {
  position: relative;
  display: flex;
  height: 1.1rem;
  margin-bottom: 0.75rem;
  overflow: hidden;
  border-radius: 0.3rem;
  background: #57534e;
}

/* This is the dashed line down the middle. */
.road::after {
  content: "";
  position: absolute;
  inset: calc(50% - 1px) 0;
  background: repeating-linear-gradient(90deg, transparent 0 0.75rem, #fffc 0.75rem 2rem);
}
