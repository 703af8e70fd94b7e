.uncounted { padding: 0.4rem 0.6rem; border-left: 4px solid #a52c1d; background: #fbdcc0 }
