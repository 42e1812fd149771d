.print-sheet { display: grid; justify-items: start; gap: .35rem }
.lack { margin: 0; font-size: .8125rem }
