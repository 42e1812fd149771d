.grass { fill: var(--grass) }
.park { fill: #c9e0ab }
.pond { fill: #aad8e6; stroke: #eef5dc; stroke-width: 4 }
.pond-name { fill: #2c6174; font: italic 14px var(--font-heading); text-anchor: middle }
.tree { fill: #9cc47f }
.sapling { fill: #83b26b }

.sidewalk, .asphalt { fill: none; stroke-linecap: round; stroke-linejoin: round }
.sidewalk { stroke: #f6f1e2; stroke-width: 36 }
.sidewalk .main { stroke-width: 44 }
.asphalt { stroke: var(--asphalt); stroke-width: 28 }
.asphalt .main { stroke: #4b4e58; stroke-width: 36 }

.arrow { fill: none; stroke: #fff; stroke-width: 2.2; stroke-linecap: round; stroke-linejoin: round }
.street-name { fill: #fff; font-size: 12px; font-weight: 600; text-anchor: middle }
