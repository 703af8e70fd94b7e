.ceremony { position: relative; overflow: hidden; background: #2b2030 }
svg { position: absolute; inset: 0; width: 100%; height: 100% }
.deck p { flex: 1; margin: 0; color: var(--muted-foreground) }

.cup { fill: #e4e7ec; stroke: var(--ink); stroke-width: 2; stroke-linejoin: round }
.plinth { fill: #3a2420 }
.handles { fill: none; stroke: #aab0ba; stroke-width: 6 }
.crest { fill: var(--gold) }

.cushion { fill: #8a3a8f; stroke: var(--ink); stroke-width: 1.5; animation: tumble 3.64s linear infinite }
@keyframes tumble { from { translate: -50px -420px } to { translate: 50px 340px; rotate: 500deg } }
@media (prefers-reduced-motion: reduce) { .cushion { display: none } }
