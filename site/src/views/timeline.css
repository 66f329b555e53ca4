.timeline {
  display: grid;
  grid-template-columns: 5.6rem minmax(0, 1fr) 6rem;
  align-items: center;
  gap: 0.25rem 1rem;
  padding: 0.45rem 1rem;
}

.timeline.past { border-color: var(--warning-mark); background: var(--warning-soft); }
.day { display: grid; justify-items: end; margin: 0; font-size: 0.82rem; line-height: 1.35; }
.track input { display: block; width: 100%; margin: 0; }

/* The margin is half the slider's thumb, so that the marks line up with it. */
.marks { position: relative; height: 14px; margin-inline: 8px; }
.mark { position: absolute; bottom: 0; width: 2px; height: 6px; translate: 50%; background: var(--input); }
.mark.faded { width: 3px; height: 13px; background: var(--destructive); }
.mark.repair { bottom: 2px; width: 9px; height: 9px; rotate: 45deg; background: var(--primary-text); }

@media (max-width: 36rem) {
  .timeline { column-gap: 0.4rem; padding-inline: 0.6rem; }
}
