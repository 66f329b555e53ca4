/* The map is dark in both themes, so that light can be drawn as light. */
.map {
  --night: #0c1726;
  --lit: #4fe3c1;
  --faded: #ff7a66;
  --possible: #f5c356;
  --unlit: #62748d;

  overflow: hidden;
  border-radius: var(--radius);
  background: radial-gradient(#ffffff12 1px, transparent 1px) 0 0 / 22px 22px, var(--night);
  color: #c5d1e0;
}

.tree { display: block; width: 100%; }

/* drawing/map_sizes.stet leaves room for letters of the sizes in this file. */
text { text-anchor: middle; font-size: 13px; fill: currentColor; }

/* The outline keeps a label readable where a cable passes behind it. */
.name, .change, .blame { paint-order: stroke; stroke: var(--night); stroke-width: 3; stroke-linejoin: round; }

.branch { fill: #ff7a6617; stroke: #ff7a6655; }

.cable { fill: none; stroke-width: 1.75; stroke-linecap: round; }
.cable.unknown { stroke: var(--unlit); stroke-dasharray: 1 5; }
.cable.clear { stroke: #2fa991; }
.cable.possible { stroke: var(--possible); stroke-width: 2.5; stroke-dasharray: 6 7; }
.cable.dimmed { stroke: #b05e57; }
.cable.suspect { stroke: var(--faded); stroke-width: 3.75; filter: drop-shadow(0 0 5px var(--faded)); }

.pulse {
  fill: none;
  stroke: #c8fff2;
  stroke-width: 2;
  stroke-linecap: round;
  stroke-dasharray: 5 395;
  opacity: 0;

  /* It ends, so that a page that's left open doesn't drain a phone's battery. */
  animation: travel 5s linear 3;
}

@keyframes travel {
  from { opacity: 1; }
  to { opacity: 1; stroke-dashoffset: -400; }
}

@media (prefers-reduced-motion: reduce) { .pulse { display: none; } }

.head-end circle { fill: #eafffa; filter: drop-shadow(0 0 8px var(--lit)); }
.head-end .halo { fill: #4fe3c126; }

.marker { --tone: var(--unlit); cursor: pointer; outline: none; color: #93a4ba; }
.marker.normal { --tone: var(--lit); color: #e6eef7; }
.marker.faded { --tone: var(--faded); color: #fff; }

.body { fill: var(--night); stroke: var(--tone); stroke-width: 2; stroke-linejoin: round; }
.splitter { fill: none; stroke: var(--tone); stroke-width: 2; stroke-linecap: round; }
.window { fill: none; stroke: var(--tone); stroke-width: 1.5; }
.normal .window { fill: #c8fff2; filter: drop-shadow(0 0 5px var(--lit)); }
.faded .window { fill: #ff7a6655; }
.unmeasured .body { stroke-dasharray: 3 3; }
.unmeasured .window { display: none; }
.change { fill: var(--tone); font-size: 12px; font-variant-numeric: tabular-nums; }
.faded .change { font-weight: 700; }
.blame { fill: var(--faded); font-size: 12px; font-weight: 700; }

.target { fill: transparent; }
.marker:hover .target { fill: #ffffff12; }
.marker[aria-pressed="true"] .target { fill: #ffffff1a; stroke: #ffffff80; }
.marker:focus-visible .target { stroke: #fff; stroke-width: 2; }

.next path { fill: #fff; }
.next text { fill: var(--night); font-size: 11.5px; font-weight: 700; }

.legend {
  display: flex;
  flex-wrap: wrap;
  gap: 0.25rem 1.1rem;
  margin: 0;
  padding: 0.4rem 1rem;
  border-bottom: 1px solid #ffffff1a;
  background: var(--night);
  font-size: 0.8rem;
  list-style: none;
}

.legend li { display: flex; align-items: center; gap: 0.35rem; margin: 0; }
.legend svg { width: 26px; overflow: visible; }

@media (max-width: 36rem) {
  /* This keeps the last street clear of the zoom buttons. */
  .tree { padding-bottom: 1.5rem; }
  .name, .change { font-size: 14.5px; }
}
