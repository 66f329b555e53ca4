.page {
  display: grid;
  grid-template-columns: minmax(0, 1fr);
  gap: 0.75rem;
  max-width: 96rem;
  margin-inline: auto;
  padding: 0.75rem 1.25rem 2rem;
}

.desk {
  display: grid;
  grid-template-columns: minmax(0, 1fr) 24rem;
  gap: 1.25rem;
  align-items: start;
}

aside { display: grid; grid-template-columns: minmax(0, 1fr); gap: 0.75rem; }

@media (max-width: 60rem) {
  .page { padding-inline: 0.75rem; }
  .desk { grid-template-columns: minmax(0, 1fr); }
}
