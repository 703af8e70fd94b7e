header { display: flex; align-items: baseline; justify-content: space-between }
.tournament { font-size: 0.78rem }
hgroup p, .tournament { color: #6b5a50 }
.swatch { display: inline-block; width: 1.4rem; height: 0.7rem; margin-right: 0.5rem; border: 1.5px solid var(--ink); border-radius: 3px; background: var(--belt); vertical-align: 0.12em }
dl { display: block; margin: 0; border-top: 1px solid #dcc9a5 }
dt { margin-top: 0.5rem; color: var(--ink); font-weight: 700 }
dd { margin: 0 }
.billing b { white-space: nowrap }
