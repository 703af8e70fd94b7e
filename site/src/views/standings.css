.rank { display: block; margin-left: 1.25rem; color: var(--muted-foreground); font-size: 0.75rem }

.stars { display: flex; gap: 0.2rem }
.stars span { flex: none; width: 0.8rem; height: 0.8rem; border-radius: 50% }
.won { background: var(--paper) }
.lost { border: 1.5px solid #8d8378; background: black }
.to-come { background: #8d8378; scale: 0.25 }
.playoff { margin: 0.4rem 0.5rem 0; color: var(--muted-foreground) }
