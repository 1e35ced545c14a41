.help { width: 38rem; max-width: calc(100vw - 2rem) }
dl { display: grid; grid-template-columns: auto 1fr; gap: 10px 18px }
dt { color: var(--ink); font-weight: 600 }
dd { margin: 0 }
