@reference "../../layouts.css";

.guide { width: min(52rem, 100vw - 1rem); max-width: none; text-align: start }
.steps { display: grid; grid-template-columns: repeat(auto-fit, minmax(16rem, 1fr)); gap: 1rem 2rem; margin-top: 1rem }
section { display: grid; align-content: start; gap: 0.6rem }
.friends { margin-top: 1rem }
h2, h3 { margin: 0; outline: none; color: var(--gold); font: italic 700 1.3rem var(--font-heading) }
h2 { font-size: 1.7rem }
p, ul, li { margin: 0 }
ul { display: grid; gap: 0.3rem; padding-left: 1.1rem }
.example { --doll-unit: 4.5px; padding: 0.7rem; border-radius: 0.5rem; background: var(--linen) }

@variant narrow {
  :global(.tools) .words { display: none }
}
