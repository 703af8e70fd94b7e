.promotions { min-width: 0 }
.promotions :global(:is(td, th)) { height: auto; padding: 0.25rem 0 0.25rem 0.5rem; white-space: nowrap }
.promotions :global(tr:has(.you)) { --row-background: rgb(43 123 214 / 0.22) }

.was, .now { font-size: 0.8rem }
.was { color: var(--muted-foreground) }
.up { color: #5fd0a8 }
.down { color: #ff9a88 }
.up::after { content: " ▲" / ""; font-size: 0.65rem }
.down::after { content: " ▼" / ""; font-size: 0.65rem }
