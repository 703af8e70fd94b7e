.name::before { content: ""; display: inline-block; width: 0.8rem; height: 0.45rem; margin-right: 0.45rem; border-radius: 2px; background: var(--belt); vertical-align: 0.08em }
.you { font-weight: 700 }
