.standings { min-width: 0 }
.standings :global(:is(td, th)) { height: auto; padding: 0.25rem 0.5rem; line-height: 1.25; white-space: nowrap }
.standings :global(tr:has(.you)) { --row-background: rgb(43 123 214 / 0.22) }

.name::before { content: ""; display: inline-block; width: 0.8rem; height: 0.45rem; margin-right: 0.45rem; border-radius: 2px; background: var(--belt); vertical-align: 0.08em }
.you { font-weight: 700 }
.rank { display: block; margin-left: 1.25rem; color: var(--muted-foreground); font-size: 0.75rem }

.stars { display: flex; gap: 0.2rem }
.stars span { flex: none; width: 0.8rem; height: 0.8rem; border-radius: 50% }
.won { background: var(--paper) }
.lost { border: 1.5px solid #8d8378; background: black }
.to-come { background: #8d8378; scale: 0.25 }
.playoff { margin: 0.4rem 0.5rem 0; color: var(--muted-foreground) }

@media (max-width: 24rem) {
  .standings :global(:is(td, th)) { padding-inline: 0.25rem }
}
