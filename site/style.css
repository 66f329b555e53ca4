@import "stet/look";

@palette { color: #0b7f74; gray: cool }

:root {
  --radius: 10px;
}

:root, body {
  background: var(--sidebar);
}

/* The cards beside the map. */
.panel-card {
  display: grid;
  grid-template-columns: minmax(0, 1fr);
  gap: 0.5rem;
  padding: 0.9rem 1rem;
  font-size: 0.875rem;
  overflow-wrap: anywhere;
}

.panel-card > * { margin: 0; }
.panel-card > button { justify-self: start; }
.panel-card :is(h2, h3) { font-size: 1.02rem; }

/* A chart's line and its entry in the key share one of these. */
.series-0 { --series: var(--chart-2); }
.series-1 { --series: var(--chart-3); }
.series-2 { --series: var(--chart-4); }
.series-3 { --series: var(--chart-5); }
.series-4 { --series: var(--chart-6); }
.series-5 { --series: var(--chart-7); }

.form-dialog { width: 28rem; }
.form-dialog .alert { margin: 0; }
.pair { display: grid; grid-template-columns: 1fr 1fr; gap: 0.75rem; align-items: start; }
