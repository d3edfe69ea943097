h2 { font: 700 2rem var(--font-heading) }

.field-guide {
  display: grid;
  gap: 0.3rem;
  margin-bottom: 1.2rem;
  padding-top: 1rem;
  border-top: 1px solid var(--rule);
  font-size: 0.86rem;
}
