@import "stet/look";

@palette { color: #b5382a; gray: warm }

:root {
  --ink: #241a1c;
  --font-heading: "Iowan Old Style", "Palatino Linotype", Palatino, Georgia, serif;
}

.colors-aozora { --belt: #2b7bd6; --skin: #f6cba0 }
.colors-mochiyama { --belt: #e685a3; --skin: #fbdcc0 }
.colors-inoshishi { --belt: #7d4a26; --skin: #dfa273 }
.colors-yanagi { --belt: #5d9c48; --skin: #f2d0a8 }
.colors-iwakabe { --belt: #686d78; --skin: #d6a079 }
.colors-kitsunebi { --belt: #ee7620; --skin: #f7d3b0 }
.colors-kaminari { --belt: #7d45b5; --skin: #c98d62 }
.colors-shirotaka { --belt: #f6f1e2; --skin: #e4b085 }
