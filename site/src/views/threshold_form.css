.dials { padding: 0 16px 16px }
h3 { margin: 16px 0 4px; font-size: 12px; color: var(--muted-foreground) }
.step { margin: 4px 0 14px; font-size: 12.5px }

.dial {
  display: grid;
  grid-template-columns: 1fr 4.6rem 2.2rem;
  align-items: center;
  gap: 0 6px;
  margin-bottom: 6px;
  font-size: 13px;
}

.dial label { font-size: inherit; font-weight: 400 }
.dial span { color: var(--muted-foreground) }
.moved label { color: var(--primary-text); font-weight: 600 }
[type=number] { height: 26px; min-height: 0; padding: 0 6px; appearance: textfield; text-align: end }
[type=number]::-webkit-inner-spin-button { display: none }
[type=range] { grid-column: 1 / -1; width: 100%; margin: 0 }

.options { display: flex; flex-wrap: wrap; align-items: center; gap: 8px 16px }
