.was, .now { font-size: 0.8rem }
.was { color: var(--muted-foreground) }
.up { color: #5fd0a8 }
.down { color: #ff9a88 }
.up::after { content: " ▲" / ""; font-size: 0.65rem }
.down::after { content: " ▼" / ""; font-size: 0.65rem }
