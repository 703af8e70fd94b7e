@import "stet/look";

@palette { color: #c8402f }

:root {
  --ink: #241a1c;
  --paper: #fff6e3;
  --gold: #f0c96a;
  --font-heading: "Iowan Old Style", "Palatino Linotype", Palatino, Georgia, serif;
}

.app { display: grid; grid-template-rows: auto minmax(0, 1fr); height: 100dvh; min-height: 34rem }
.app > header { display: flex; align-items: center; gap: 0.25rem; padding: 0.5rem 1.25rem }
.app > main { display: grid; grid-template-rows: minmax(0, 1fr) auto; min-width: 0 }
h1 { margin: 0 auto 0 0; color: var(--gold); font-size: 1.5rem }

.colors-aozora { --belt: #2b7bd6; --skin: #f6cba0 }
.colors-mochiyama { --belt: #e685a3; --skin: #fbdcc0 }
.colors-inoshishi { --belt: #7d4a26; --skin: #dfa273 }
.colors-yanagi { --belt: #5d9c48; --skin: #f2d0a8 }
.colors-iwakabe { --belt: #686d78; --skin: #d6a079 }
.colors-kitsunebi { --belt: #ee7620; --skin: #f7d3b0 }
.colors-kaminari { --belt: #7d45b5; --skin: #c98d62 }
.colors-shirotaka { --belt: #f6f1e2; --skin: #e4b085 }
