.legend {
  display: flex;
  flex-wrap: wrap;
  gap: .35rem .85rem;
  margin: 0;
  padding: .65rem .9rem;
  font-size: .8125rem;
  list-style: none;
}

li { display: flex; align-items: center; gap: .35rem; margin: 0 }
svg { width: 1.15rem }
.home { fill: var(--impact); stroke: var(--ink); stroke-width: 2.5 }
.road { fill: none; stroke-width: 2; stroke-linecap: round; stroke-linejoin: round }
.road rect { fill: var(--asphalt) }
.disc path { fill: none; stroke: #fff; stroke-width: 2.5 }
.no-entry, .refused { fill: var(--refused) }
.not-home { fill: var(--asphalt) }
.agreed { fill: var(--agreed) }
.one-way { stroke: #fff }
.chevrons { stroke: #ffe04d }
