.balance { fill: none; stroke: var(--tone); stroke-width: 2.5; stroke-linecap: round }
.weight { fill: var(--tone); stroke: #fffaf0; stroke-width: 1.5 }
.steady { --tone: #1d7a5f }
.leaning { --tone: #b96a00 }
.depending, .reeling, .falling { --tone: #cf2318 }

.tether { --tone: #fffaf0; fill: none; stroke: var(--tone); stroke-width: 2.5; stroke-linecap: round }
.push { --tone: #ffd257 }
.all_in { --tone: #ff7a63 }
.sidestep { --tone: #6fe5d0 }
.halo { stroke: var(--ink); stroke-width: 5; opacity: 0.55 }
.tether circle { fill: var(--tone); stroke: var(--ink); stroke-width: 1.5 }

text {
  fill: var(--tone);
  stroke: var(--ink);
  stroke-width: 4;
  stroke-linejoin: round;
  paint-order: stroke;
  font-size: 14px;
  font-weight: 700;
  text-anchor: middle;
}

.sway { --tone: #fffaf0 }
.sway circle { fill: var(--tone); stroke: var(--ink); stroke-width: 1.5 }
.sway text { font-size: 11px; stroke-width: 3 }
.plumb { stroke: var(--ink); stroke-width: 1.6; stroke-dasharray: 4 3 }
.cross { stroke: #cf2318; stroke-width: 4; stroke-linecap: round }

.fault { fill: rgb(207 35 24 / 0.35); stroke: #cf2318; stroke-width: 3; animation: spread 0.3s ease-out }
@keyframes spread { from { scale: 0.2 } }

/* These sizes shrink with the picture, which on a phone is as little as half its size. */
@media (max-width: 36rem), (max-height: 30rem) {
  text { font-size: 25px; stroke-width: 6 }
  .sway text { font-size: 20px; stroke-width: 5 }
}
