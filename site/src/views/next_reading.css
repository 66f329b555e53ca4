.next-reading {
  border-color: color-mix(in srgb, var(--primary) 40%, transparent);
  background: var(--selected);
}

.next-reading > button { border: 1px solid var(--primary); background: var(--card); }
h2 { display: flex; align-items: center; gap: 0.4rem; }

.outcomes {
  display: grid;
  grid-template-columns: 5.2rem 1fr;
  gap: 0.4rem 0.6rem;
  font-size: 0.82rem;
  line-height: 1.35;
}

.outcomes dt, .outcomes dd { margin: 0; }
.outcomes dt { font-weight: 600; }
