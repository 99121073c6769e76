.score { margin: 0; color: var(--gold); font: italic 1.1rem/1.3 var(--font-heading) }
b { font: 700 1.25rem/1 var(--font-sans) }
