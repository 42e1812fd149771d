.print-sheet { display: grid; justify-items: start; gap: .35rem }
.lack { margin: 0; font-size: .8125rem }

.petition-sheet { --background: #fff; background: #fff; color: #22202a; overflow-wrap: anywhere }

@media screen {
  .petition-sheet { display: none }
}

.closed { margin-block: .3rem }
figure { display: grid; grid-template-columns: minmax(0, 29rem) auto; align-items: center; margin: .6rem 0 0; break-inside: avoid }
figure :global(.legend) { flex-direction: column }
.pledge { margin-block: .8rem .2rem; font-size: 1.05rem; font-weight: 700; break-after: avoid }

/* The last two columns are ruled off, with room to write in. */
.petition-sheet :global(:is(tr, th, td)) { border-bottom: 1px solid #777; background: none }
.petition-sheet :global(td) { height: 2.25rem; padding-block: 0 }
.petition-sheet :global(:is(th, td):nth-child(n + 3)) { width: 31%; border-inline-start: 1px solid #777 }
