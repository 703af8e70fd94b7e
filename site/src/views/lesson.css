.drills { display: grid; gap: 0.4rem }
button { justify-content: start; width: 100%; min-height: 2.6rem }
button[aria-pressed="true"] { background: var(--gold); color: var(--ink) }
