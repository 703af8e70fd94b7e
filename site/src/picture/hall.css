.cushion { fill: #6b2a4a }
.coat-0 { fill: #46608c }
.coat-1 { fill: #a3594a }
.coat-2 { fill: #d8ceb8 }
.coat-3 { fill: #4f7563 }
.coat-4 { fill: #6f5b86 }
.hair { fill: #1c1519 }
.hair.gray { fill: #b9b4b0 }
.face { fill: #e3b58c }

.mound-side { fill: #8f5f37; stroke: var(--ink); stroke-width: 2; stroke-linejoin: round }
.mound-top { fill: #c1915a; stroke: #dcb67e; stroke-width: 3 }
.brushed-sand { fill: none; stroke: #cfa36b; stroke-width: 27 }
.start-lines { stroke: #fffaf0; stroke-width: 6 }
.straw-shadow { fill: none; stroke: #7a5228; stroke-width: 14 }
.straw { fill: none; stroke: #f0dc94; stroke-width: 11 }
.straw-ties { fill: none; stroke: #a5843c; stroke-width: 11 }

.curtain { fill: #46256b }
.swag { stroke: #6a3f9a; stroke-width: 3 }

.referee { stroke: var(--ink); stroke-width: 1.6; stroke-linejoin: round; stroke-linecap: round }
.shadow { fill: #4a2a12; opacity: 0.25; stroke: none }
.tabi { stroke: #fffaf0; stroke-width: 7 }
.robe { fill: #b5382a }
.trim { fill: none; stroke: #f0c96a; stroke-width: 2.4 }
.skin { fill: #f2cda5 }
.hat, .lacquer { fill: var(--ink) }
.lacquer { stroke: #f0c96a }
.fan { transition: translate 0.25s, rotate 0.25s }
