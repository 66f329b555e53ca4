.page {
  display: grid;
  grid-template-columns: minmax(0, 1fr);
  gap: 0.75rem;
  max-width: 96rem;
  margin-inline: auto;
  padding: 0.75rem 1.25rem 2rem;
}

.bar { display: flex; flex-wrap: wrap; align-items: center; gap: 0.75rem; }
.bar hgroup { display: block; flex: 1 1 13rem; min-width: 0; }
.bar h1 { margin: 0; font-size: 1.05rem; line-height: 1.25; }
.bar p { margin: 0; font-size: 0.85rem; overflow-wrap: anywhere; }

main {
  display: grid;
  grid-template-columns: minmax(0, 1fr) 24rem;
  gap: 1.25rem;
  align-items: start;
}

.workspace, aside { display: grid; grid-template-columns: minmax(0, 1fr); gap: 0.75rem; }

@media (max-width: 60rem) {
  .page { padding-inline: 0.75rem; }
  main { grid-template-columns: minmax(0, 1fr); }
}
