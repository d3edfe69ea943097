.instructions { display: grid; gap: 0.45rem; margin: 0; padding-left: 1.3rem; font-size: 0.86rem; line-height: 1.4 }
.instructions li { margin: 0 }
.instructions ::marker { color: var(--rust); font: italic 700 1.05rem var(--font-heading) }
:global(dialog) .instructions { margin: 1rem 0 }

@media (max-height: 540px) {
  .instructions { gap: 0.2rem; line-height: 1.25 }
}
