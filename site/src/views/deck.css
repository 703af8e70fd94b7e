/* Its height is fixed, so that the ring doesn't move under the pointer as a bout begins. */
.deck {
  display: flex;
  align-items: center;
  gap: 0.75rem;
  height: 8rem;
  padding: 0.6rem 1.25rem;
  border-top: 1px solid var(--border);
}

.hint { flex: 1; margin: 0; padding: 0; list-style: none; color: var(--muted-foreground); line-height: 1.7 }
.hint b { color: var(--foreground) }
.primary, .sink { min-width: 9rem; min-height: 3.25rem; font-size: 1.1rem }
.choices { display: grid; gap: 0.35rem }
.sink { touch-action: none; user-select: none }
.sink[aria-pressed="true"] { background: var(--gold); color: var(--ink) }
