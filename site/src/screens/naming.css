.naming { text-align: start }
h2 { color: var(--gold); font: italic 700 1.7rem var(--font-heading) }
.names { display: grid; grid-template-columns: repeat(2, minmax(0, 1fr)); gap: 0.7rem }
.note { min-height: 1.5rem }
.refusal { margin: 0; color: #ff9a90 }
