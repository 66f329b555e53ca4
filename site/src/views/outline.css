.card { padding: 0.5rem; }
.outline { max-height: 70vh; }
.outline-row { display: flex; flex: 1; align-items: center; gap: 0.5rem; min-width: 0; min-height: 2rem; }
.name { overflow: hidden; text-overflow: ellipsis; }
.figure { margin-inline-start: auto; font-variant-numeric: tabular-nums; }
strong { font-size: 0.8rem; }

@media (max-width: 36rem) { .figure { visibility: hidden; width: 0; } }
