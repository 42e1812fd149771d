.party { fill: none; stroke: #b8234f; stroke-width: 28; stroke-linejoin: round }
.flag-0 { fill: #ffd54a }
.flag-1 { fill: #7fe0d0 }
.flag-2 { fill: #fff }
.flag-3 { fill: #ff9dba }

.detour { fill: none; stroke: #ffe04d; stroke-width: 2.6; stroke-linecap: round; stroke-linejoin: round }

.no-entry { fill: #d92b2b; stroke: #fff; stroke-width: 1.5 }
.no-entry path { stroke-width: 3.5 }

.barricade { filter: drop-shadow(0 1px 2px #0007) }
.board { fill: #fff; stroke: var(--ink); stroke-width: 1.6 }
.stripes { fill: #f2621a }
.barricade circle { fill: var(--ink); stroke: #fff }
.barricade text { fill: #fff; font-size: 11px; font-weight: 700; text-anchor: middle }

@media screen and (prefers-reduced-motion: no-preference) {
  .party, .bunting { transition: opacity .4s }

  @starting-style {
    .party, .bunting { opacity: 0 }
  }
}
