.petition-sheet { --background: #fff; background: #fff; color: #22202a; overflow-wrap: anywhere }

@media screen {
  .petition-sheet { display: none }
}

/* A browser repeats a table's head on each page, unless it takes over a quarter of one. So the
   title is cut short here, if it has to be. */
@media print {
  .petition-sheet { display: table; table-layout: fixed; width: 100% }
}

.body { display: table-row-group }
.running-head { display: table-header-group; break-inside: avoid; font-size: .8125rem }
.running-head > div { margin-bottom: .6rem; padding-bottom: .25rem; border-bottom: 1px solid #777 }
.party { display: flex; flex-wrap: wrap; column-gap: 1rem }
.party strong { display: -webkit-box; -webkit-box-orient: vertical; -webkit-line-clamp: 3; overflow: hidden }

.closed { margin-block: .3rem }
figure { display: grid; grid-template-columns: minmax(0, 27rem) auto; align-items: center; margin: .6rem 0 0; break-inside: avoid }
figure :global(.legend) { flex-direction: column }
.pledge { margin-block: .8rem .2rem; font-size: 1.05rem; font-weight: 700; break-after: avoid }

/* The last two columns are ruled off, with room to write in. */
.petition-sheet :global(:is(tr, th, td)) { border-bottom: 1px solid #777; background: none }
.petition-sheet :global(tr) { break-inside: avoid }
.petition-sheet :global(td) { height: 2.25rem; padding-block: 0 }
.petition-sheet :global(:is(th, td):nth-child(n + 3)) { width: 31%; border-inline-start: 1px solid #777 }
