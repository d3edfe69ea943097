.shore {
  --edge: 1.6rem;
  position: absolute;
  top: 50%;
  left: 1.5rem;
  translate: 0 -50%;
  display: grid;
  gap: 0.9rem;
  width: 25rem;
  max-height: calc(100% - 2rem);
  padding: 1.6rem;
  padding-block: var(--edge) 0;
  overflow-y: auto;
  scroll-padding-bottom: 5rem;
}

h1 { font-size: 2.9rem; line-height: 0.98; letter-spacing: -0.02em }
h1 em { display: block; color: var(--rust); font-weight: 400 }
.lede { font: italic 1.08rem var(--font-heading) }

/* If the card has to scroll, these stay at its foot. */
.choices {
  position: sticky;
  bottom: 0;
  display: flex;
  gap: 0.4rem;
  margin-top: -0.3rem;
  padding-block: 0.3rem var(--edge);
  background: var(--paper);
}

.choices :global(button) { flex: 0 1 auto; min-height: 2.9rem; padding-inline: 0.6rem; font-size: 0.86rem; white-space: normal }
.choices button.primary { flex: 1; font-size: 1.05rem; white-space: nowrap }
.about-reef { margin-top: -0.3rem; font: italic 1rem var(--font-heading); text-align: center }

.reefs { display: grid; grid-template-columns: repeat(3, 1fr); gap: 0.4rem }

.reefs button {
  display: grid;
  gap: 0.1rem;
  padding: 0.3rem 0.2rem;
  border: 2px solid var(--rule);
  border-radius: 0.6rem;
  font-size: 0.76rem;
  text-align: center;
}

.reefs button[aria-pressed="true"] { border-color: var(--rust); background: #fffaf0 }

@media (max-width: 700px) {
  .shore { inset: auto 0.5rem 0.5rem; translate: none; width: auto }
}

@media (max-width: 700px), (max-height: 620px) {
  .shore { --edge: 1rem; gap: 0.6rem; padding-inline: 1rem }
  h1 { font-size: 1.9rem }
  h1 em { display: inline }
}

@media (max-height: 540px) {
  .lede, .about-reef, .reefs :global(svg) { display: none }
  .shore { --edge: 0.6rem; gap: 0.5rem; max-height: calc(100% - 1rem) }
}
