.driveway { stroke: #f6f1e2; stroke-width: 11 }

.walls { fill: var(--impact); stroke: var(--ink); stroke-width: 1.6; stroke-linejoin: round; transition: fill .25s }
text { fill: var(--ink); font-size: 14px; font-weight: 700; text-anchor: middle }
.half { font-size: 11px }

[data-impact="unaffected"] .walls { stroke: #aab596 }
[data-impact="unaffected"] text { fill: #69705c; font-weight: 400 }
