.ceremony { position: relative; overflow: hidden; background: #2b2030 }
svg { position: absolute; inset: 0; width: 100%; height: 100% }
.deck p { flex: 1; margin: 0; color: var(--muted-foreground) }

.cup { fill: #e4e7ec; stroke: var(--ink); stroke-width: 2; stroke-linejoin: round }
.plinth { fill: #3a2420 }
.handles { fill: none; stroke: #aab0ba; stroke-width: 6 }
.crest { fill: var(--gold) }

.promotion { font-weight: 700 }

.rays { fill: var(--gold); opacity: 0.3 }
.rope { fill: none; stroke-linecap: round; stroke-linejoin: round }
.streamer { fill: white; stroke: var(--ink); stroke-width: 1 }
.edge { stroke: var(--ink); stroke-width: 14 }
.hemp { stroke: white; stroke-width: 11 }
.twists { stroke: #c9c2b4; stroke-width: 11; stroke-dasharray: 1.2 6; stroke-linecap: butt }
.grand .cushion { fill: var(--gold) }

.banner {
  position: absolute;
  inset: auto 0 5%;
  margin: 0;
  border-block: 4px double var(--gold);
  background: rgb(27 20 34 / 0.92);
  color: var(--gold);
  font: 700 clamp(1.6rem, 4.4vw, 3.4rem) / 1.4 var(--font-heading);
  text-align: center;
}

.cushion { fill: #8a3a8f; stroke: var(--ink); stroke-width: 1.5; animation: tumble 3.64s linear infinite }
@keyframes tumble { from { translate: -50px -420px } to { translate: 50px 340px; rotate: 500deg } }
@media (prefers-reduced-motion: reduce) { .cushion { display: none } }
