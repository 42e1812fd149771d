.driveway { stroke: #f6f1e2; stroke-width: 11 }

.walls { fill: var(--impact); stroke: var(--ink); stroke-width: 1.6; stroke-linejoin: round; transition: fill .25s }
text { fill: var(--ink); font-size: 14px; font-weight: 700; text-anchor: middle }
.half { font-size: 11px }

[data-impact="unaffected"] .walls { stroke: #aab596 }
[data-impact="unaffected"] text { fill: #69705c; font-weight: 400 }

.answer { fill: var(--asphalt); stroke: #fff; stroke-width: 1.2 }
.answer path { fill: none; stroke-width: 2; stroke-linecap: round; stroke-linejoin: round }
.agreed { fill: var(--agreed) }
.refused { fill: var(--refused) }

.house { cursor: pointer }
.house:hover .walls { stroke: var(--ink); stroke-width: 2.6 }

/* A browser hands a touch to the smallest shape near it, even from the barricade next door. */
@media (any-pointer: coarse) {
  .house text, .answer { pointer-events: none }
}
