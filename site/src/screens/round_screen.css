@reference "../../layouts.css";

.round { display: grid; grid-template: 1fr auto / minmax(0, 1fr) 14.5rem; gap: 0.8rem 1rem; outline: none; scroll-margin-top: 8rem }
.prompt { grid-column: 1 / -1 }
.prompt button { min-width: 7rem }

aside { display: flex; flex-direction: column; gap: 1rem }
aside :global(h2) { margin: 0 0 0.3rem; color: var(--gold); font: italic 700 1.1rem var(--font-heading) }

.story { display: flex; flex: 1; flex-direction: column }
.story ol { flex: 1 1 0; min-height: 5rem; margin: 0; padding: 0; overflow-y: auto; font-size: 0.85rem; list-style: none }
.story li { margin: 0; padding: 0.2rem 0; border-top: 1px solid #ffffff12; color: var(--muted-foreground) }
.story li:last-child { color: var(--foreground) }

@variant aside-below {
  .round { grid-template: 1fr auto auto / minmax(0, 1fr) }
  aside { display: grid; grid-template-columns: repeat(auto-fit, minmax(16rem, 1fr)) }
  .story ol { min-height: 8rem }
}

@variant low {
  .round { row-gap: 0.5rem }
  .mats { grid-template-columns: minmax(0, 1fr); gap: 0.3rem }
  .prompt { padding-block: 0.25rem }
}

@variant small-words {
  .prompt > p { font-size: 0.9rem; line-height: 1.3 }
}

/* Friends have two buttons, which leave no room for words beside them. */
@variant very-narrow {
  .friendly { gap: 0.3rem 0.5rem }
  .friendly > p { flex-basis: 100% }
  .friendly button { flex: 1; padding-inline: 0.4rem }
}
