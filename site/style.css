@import "stet/look";

@palette { color: #0b7f74; gray: cool }

:root {
  --radius: 10px;
}

:root, body {
  background: var(--sidebar);
}

/* The cards beside the map. */
.panel-card {
  display: grid;
  grid-template-columns: minmax(0, 1fr);
  gap: 0.5rem;
  padding: 0.9rem 1rem;
  font-size: 0.875rem;
  overflow-wrap: anywhere;
}

.panel-card > * { margin: 0; }
.panel-card :is(h2, h3) { font-size: 1.02rem; }
