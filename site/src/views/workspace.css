.workspace { display: grid; grid-template-columns: minmax(0, 1fr); gap: 0.6rem; }
.search { flex: 1 1 8rem; max-width: 15rem; }
.search :global(input) { width: 100%; }
.view { margin: 0; padding: 0; }
