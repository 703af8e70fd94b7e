@import "stet/look";
@import "./tables.css";

@palette { color: #c8402f }

:root {
  --ink: #241a1c;
  --paper: #fff6e3;
  --gold: #f0c96a;
  --font-heading: "Iowan Old Style", "Palatino Linotype", Palatino, Georgia, serif;
}

.app {
  display: grid;
  grid-template: auto minmax(0, 1fr) / minmax(0, 1fr) 23.5rem;
  height: 100dvh;
  min-height: 34rem;
}

.app > header { grid-column: 1 / -1; display: flex; align-items: center; gap: 0.25rem; padding: 0.5rem 1.25rem }
.app > main { display: grid; grid-template: minmax(0, 1fr) auto / minmax(0, 1fr) }
.app > aside { display: grid; align-content: start; gap: 1rem; padding: 0 1rem 1rem; overflow-y: auto }
h1 { margin: 0 auto 0 0; color: var(--gold); font-size: 1.5rem }

/* Its height is fixed, so that the ring doesn't move under the pointer as a bout begins. */
.deck {
  display: flex;
  align-items: center;
  gap: 0.75rem;
  height: 8rem;
  padding: 0.6rem 1.25rem;
  border-top: 1px solid var(--border);
}

.deck :is(.primary, .sink, .thrust) { min-width: 9rem; min-height: 3.25rem; font-size: 1.1rem }
.deck :is(.sink, .thrust) { min-width: 7rem }

.paper { display: grid; gap: 0.5rem; padding: 1rem; border-radius: 4px; background: var(--paper); color: var(--ink) }
.paper :is(p, h2, h3) { margin: 0 }
.paper h2 { font: 700 1.6rem / 1.1 var(--font-heading) }
.paper .link { color: #a52c1d }
.eyebrow { color: #a52c1d; font-size: 0.78rem; font-weight: 700; letter-spacing: 0.06em }

.colors-aozora { --belt: #2b7bd6; --skin: #f6cba0 }
.colors-mochiyama { --belt: #e685a3; --skin: #fbdcc0 }
.colors-inoshishi { --belt: #7d4a26; --skin: #dfa273 }
.colors-yanagi { --belt: #5d9c48; --skin: #f2d0a8 }
.colors-iwakabe { --belt: #686d78; --skin: #d6a079 }
.colors-kitsunebi { --belt: #ee7620; --skin: #f7d3b0 }
.colors-kaminari { --belt: #7d45b5; --skin: #c98d62 }
.colors-shirotaka { --belt: #f6f1e2; --skin: #e4b085 }

/* On a phone the ring comes first and fills the width, and the page scrolls on to the rest. */
@media (max-width: 56rem) {
  .app { grid-template: none / minmax(0, 1fr); align-content: start; height: auto; min-height: 100dvh }
  .app > header { padding-inline: 0.75rem 0.25rem }
  .app > main { grid-template-rows: min(96vw, 100dvh - 9rem) auto }
  .app > aside { padding: 0.25rem 0.75rem 1.5rem }
  h1 { font-size: 1.1rem }
}

@media (max-width: 36rem) {
  .deck { flex-wrap: wrap; align-content: space-between; justify-content: end; row-gap: 0; height: 10.5rem; padding-inline: 0.75rem }
  .app > header { gap: 0 }
  .app > header button { padding-inline: 0.5rem }
  h1 { font-size: 1rem; line-height: 1.1 }
  .deck > :first-child { flex: 1 0 100% }
  .deck :is(.primary, .sink, .thrust) { flex: 1; min-width: 0 }
}

/* Where the deck is narrow but still one row, a bout's three buttons make room for the hints. */
@media (36rem < width < 45rem), (56rem < width < 68rem) {
  .deck:has(.thrust) { gap: 0.4rem }
  .deck .hint { font-size: 0.8rem }
  .deck :is(.pause, .sink, .thrust) { min-width: 3.5rem; padding-inline: 0.5rem; font-size: 0.9rem }
  .deck :is(.pause, .sink, .thrust) svg { display: none }
}

/* On a phone that's held sideways, the ring needs all the height that it can get. */
@media (max-height: 30rem) and (min-width: 36rem) {
  .app { min-height: 0 }
  .app > header { padding-block: 0 }
  .app > main { grid-template-rows: calc(100dvh - 7.5rem) auto }
  .deck { height: 5.25rem; padding-block: 0.25rem; font-size: 0.8rem }
}
