.example-banner { --gap: 0 0.9rem; margin: 0; color: var(--muted-foreground); font-size: 0.85rem; }
.empty { max-width: 36rem; margin: 12vh auto 0; padding: 3.5rem 1.5rem; }
