ul { display: grid; gap: .7rem; margin: 0; padding: 0; list-style: none }
li { display: flex; gap: .6rem; margin: 0 }
li :global(svg) { flex: none; width: 1.25rem; height: 1.25rem; color: var(--muted-foreground) }
.done :global(svg) { color: var(--agreed) }
small { display: block; color: var(--muted-foreground) }
.idle { display: block; margin-bottom: .25rem }

@media screen {
  .application { display: grid; grid-template-columns: minmax(0, 1fr); align-items: start; gap: 1.5rem }
}

@media screen and (width >= 60rem) {
  .application { grid-template-columns: minmax(0, 54rem) 19rem; justify-content: center }
  aside { position: sticky; top: 1rem; order: 1 }
}

@media print {
  aside { display: none }
}
