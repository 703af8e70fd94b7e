.hint { flex: 1; margin: 0; padding: 0; list-style: none; color: var(--muted-foreground); line-height: 1.5 }
.hint b { color: var(--foreground) }
.choices { display: grid; gap: 0.35rem }
.sink, .thrust { touch-action: none; user-select: none }
.sink[aria-pressed="true"] { background: var(--gold); color: var(--ink) }

@media (max-width: 36rem) {
  .hint { font-size: 0.85rem; line-height: 1.4 }
  .choices { display: flex; flex: 1; flex-direction: row-reverse; align-items: center }
}

@media (max-height: 30rem) {
  .hint { line-height: 1.3 }
  .choices { display: flex; flex-direction: row-reverse; align-items: center }
}
