.backdrop { position: absolute; inset: 0; display: grid; padding: 0.75rem; background: rgb(8 30 52 / 0.5); overflow-y: auto }

section {
  display: grid;
  grid-template-columns: 18rem minmax(0, 1fr);
  gap: 1.8rem;
  width: min(74rem, 100%);
  margin: auto;
  padding: 1.6rem;
}

.account { display: flex; flex-direction: column; gap: 0.7rem }
h1 { font-size: 2rem; outline: none }
#total strong { margin-right: 0.4rem; color: var(--rust); font: 700 2.8rem/1 var(--font-heading) }
#misses { font: italic 1rem var(--font-heading) }

/* Each screen that shows an account puts in its own word on the best. */
.account :global(#best) { font: 700 1.05rem var(--font-heading) }

ol { margin: 0; padding: 0 }

li {
  display: grid;
  grid-template-columns: 1.3rem 4.4rem 1fr auto;
  align-items: center;
  gap: 0.5rem;
  margin: 0;
  padding: 0.45rem 0;
  border-bottom: 1px solid var(--rule);
}

li b { border-radius: 50%; background: var(--ink); color: white; font-size: 0.75rem; line-height: 1.3rem; text-align: center }

@media (max-width: 800px) {
  section { grid-template-columns: minmax(0, 1fr); gap: 1.2rem; padding: 1rem }
}
