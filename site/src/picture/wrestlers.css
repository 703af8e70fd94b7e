.shadow { fill: #4a2a12; opacity: 0.25 }
.faded { opacity: 0.3 }

.part { fill: none; stroke-linecap: round; stroke-linejoin: round }
.ink { stroke: var(--ink) }
.shade { stroke: color-mix(in srgb, var(--skin) 78%, #8a3320) }
.light { stroke: var(--skin) }

.belt { fill: var(--belt); stroke: var(--ink); stroke-width: 1.4 }
.bare { fill: color-mix(in srgb, var(--skin) 78%, #8a3320); stroke: var(--ink); stroke-width: 1.2 }
.cord { stroke: color-mix(in srgb, var(--belt) 70%, black); stroke-width: 2 }
.knot { stroke: color-mix(in srgb, var(--belt) 80%, black); stroke-width: 10 }
.hair { fill: var(--ink) }
.topknot { stroke: var(--ink); stroke-width: 7 }
.feature { stroke: var(--ink); stroke-width: 1.9 }
.streak { stroke: var(--belt); stroke-width: 5 }
