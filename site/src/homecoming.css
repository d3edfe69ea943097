#verdict { color: var(--rust); font: 700 1.05rem var(--font-heading) }
#helped { font: italic 1rem var(--font-heading) }
