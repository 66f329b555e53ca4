.witnesses {
  display: flex;
  flex-wrap: wrap;
  gap: 0.1rem 0.9rem;
  margin: 0;
  padding: 0;
  font-size: 0.82rem;
  list-style: none;
}

.witnesses li { margin: 0; }

.witnesses li::before {
  content: "";
  display: inline-block;
  width: 0.55rem;
  height: 0.55rem;
  margin-inline-end: 0.3rem;
  border-radius: 50%;
  background: var(--series);
}
