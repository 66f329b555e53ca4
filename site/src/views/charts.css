.chart { display: block; width: 100%; max-width: 32rem; overflow: visible; }
text { fill: var(--muted-foreground); font-size: 10.5px; }
.tick, .last { text-anchor: end; }
.middle { text-anchor: middle; }
.grid { stroke: var(--border); }

.zone { fill: var(--destructive); opacity: 0.08; }
.limit { stroke: var(--destructive); stroke-dasharray: 4 3; }
.zone-name { fill: var(--destructive); }
.repair { stroke: var(--muted-foreground); stroke-dasharray: 2 3; }

.series { fill: none; stroke: var(--series, var(--input)); stroke-width: 2; stroke-linejoin: round; }
.dot { fill: var(--series, var(--input)); stroke: var(--card); }
.dot.normal { fill: var(--success-mark); }
.dot.faded { fill: var(--destructive); }
