.page {
  display: grid;
  grid-template-columns: minmax(0, 1fr);
  gap: 0.75rem;
  max-width: 96rem;
  margin-inline: auto;
  padding: 0.75rem 1.25rem 2rem;
}

.desk {
  display: grid;
  grid-template-columns: minmax(0, 1fr) 24rem;
  gap: 1.25rem;
  align-items: start;
}

aside { display: grid; grid-template-columns: minmax(0, 1fr); gap: 0.75rem; }

/* A large network makes a tall map, and the findings stay in view beside it. */
@media (width > 60rem) {
  aside { position: sticky; top: 0.75rem; max-height: calc(100dvh - 1.5rem); overflow-y: auto; scrollbar-width: thin; }
}

@media (max-width: 60rem) {
  .page { padding-inline: 0.75rem; }
  .desk { grid-template-columns: minmax(0, 1fr); }
}
