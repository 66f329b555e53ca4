#point-panel { outline: none; scroll-margin: 1rem; }
#point-panel h2 { font-size: 1.2rem; }

.figures { display: grid; grid-template-columns: 1.3fr 1fr 1fr; gap: 0.5rem; padding-block: 0.25rem; }
.figures div { display: block; }
.figures dt { color: var(--muted-foreground); font-size: 0.78rem; font-weight: 400; }
.figures dd { margin: 0; font-size: 1.3rem; font-weight: 600; white-space: nowrap; }
.figures small { font-size: 0.75rem; font-weight: 400; }

.history { max-height: 17rem; overflow-y: auto; padding: 0; list-style: none; }
.history:empty { display: none; }

.history li {
  display: grid;
  grid-template-columns: 6.2rem 1fr auto 2rem;
  align-items: center;
  gap: 0 0.4rem;
  min-height: 2.1rem;
  margin: 0;
  padding-block: 0.15rem;
  border-top: 1px solid var(--border);
  font-variant-numeric: tabular-nums;
}

.repair { grid-column: 2 / 4; color: var(--primary-text); font-weight: 600; line-height: 1.3; }
.note { grid-column: 2 / 5; }
