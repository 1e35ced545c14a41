.verdict { display: grid; gap: 8px; padding: 14px 16px 8px }
.verdict h2 { margin: 0; font-size: 18px; color: var(--alarm) }
.verdict.clear h2 { color: var(--door) }
.stepper { display: flex; align-items: center; gap: 6px }
.position { margin-inline-start: 4px; font-size: 13px }
.stepper small { margin-inline-start: auto }
.caution { margin: 0; padding: 6px 10px; font-size: 12.5px }

.spells { padding: 12px 16px 16px }
h3 { margin: 18px 0 6px; font-size: 12px; color: var(--muted-foreground) }

.leads { margin-bottom: 4px; scroll-margin: 12px }
.leads h3 { margin: 0; font-size: 14px; color: var(--foreground) }
.leads p { margin: 0 0 4px; font-size: 12px }

.spell { border-radius: 6px; scroll-margin: 12px }
.spell > button { display: grid; justify-content: start; gap: 0; width: 100%; padding: 8px 12px; text-align: start }
.spell strong { color: var(--ink) }
.spell small { color: var(--muted-foreground) }

.spell:not([data-tone=faded]), .spell[aria-current=true] {
  margin-bottom: 8px;
  background: var(--paper);
  box-shadow: 0 0 0 1px var(--border);
}

.spell.spell[aria-current=true] { box-shadow: 0 0 0 2px var(--ink) }
.spell[data-tone=faded] > button { padding-block: 4px; font-size: 13px }
.spell[data-tone=faded] strong { font-weight: 400 }
.spell[data-tone=faded]:hover { background: var(--paper) }
.suspicion { margin: 0; padding: 6px 12px; border-top: 1px solid var(--border); font-size: 12.5px; font-weight: 600 }

ul { display: grid; gap: 3px; margin: 0; padding: 0 12px 10px 26px; font-size: 12.5px; line-height: 20px }
li::marker { color: var(--unknown) }

.rows {
  display: inline-block;
  width: auto;
  padding: 0 5px;
  border-radius: 4px;
  background: color-mix(in srgb, var(--primary-text) 10%, transparent);
  color: var(--primary-text);
  font-size: 11.5px;
  line-height: 17px;
  white-space: nowrap;
}

.rows:hover, .rows.pointed { background: var(--marker); color: var(--foreground) }
.rhythm span { white-space: nowrap }

@media (max-width: 760px) {
  .verdict { gap: 4px; padding-block: 8px 0 }
  .verdict h2 { font-size: 16px }
}
