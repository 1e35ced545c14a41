.help { width: 38rem; max-width: calc(100vw - 2rem) }
h2 { outline: none }
dl { display: grid; grid-template-columns: auto 1fr; align-items: baseline; gap: 10px 18px }
dt { color: var(--ink); font-size: inherit; font-weight: 600 }
dd { margin: 0 }
ul { margin: 4px 0 0; padding-inline-start: 18px }
li { margin: 0 }
