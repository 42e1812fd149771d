@media screen {
  .page {
    min-height: 100dvh;
    padding: 1.6rem max(1rem, (100% - 92rem) / 2) 1rem;
    background: url(/bunting.svg) top center repeat-x;
  }
}

header { display: flex; flex-wrap: wrap; align-items: center; gap: .5rem 2rem; margin-bottom: .9rem }
h1 { margin: 0; font-size: 1.7rem; line-height: 1.1 }
hgroup p { margin: 0; color: var(--muted-foreground); font-size: .8125rem }
.unreadable { margin-block: 0 .9rem }
.next { align-self: end; justify-self: end }
.tools { display: flex; margin-inline-start: auto }

/* The map is as wide as it can be while it and its key still fit the window's height. */
.workspace {
  display: grid;
  grid-template-columns: minmax(0, max(36rem, (100dvh - 11rem) * 1.35)) minmax(26rem, 1fr);
  align-items: start;
  gap: 1.25rem;
}

@media (width < 60rem) {
  header { column-gap: .5rem }
  h1 { font-size: 1.45rem }
  .sections { flex-basis: 100%; order: 1 }
  .workspace { grid-template-columns: minmax(0, 1fr) }
  .before-map { order: -1 }
}

@media print {
  header, .unreadable, .screen-only { display: none }
}
