.sheet {
  container-type: inline-size;
  display: grid;
  grid-template: auto minmax(0, 1fr) / minmax(0, 1fr);
  height: 100%;
  background: var(--paper);
}

#rows { overflow: auto; outline-offset: -2px }
#rows, .heading { scrollbar-gutter: stable }

.line {
  display: grid;
  grid-template-columns: 2.8rem 7rem min(var(--text-width), 42cqw) 15cqw 5cqw 1.6rem minmax(0, 1fr);
  column-gap: 10px;
  font: 12px/18px var(--font-mono, ui-monospace, monospace);
}

.heading { overflow: hidden; border-bottom: 1px solid var(--border); color: var(--muted-foreground) }
.heading span { font: 11px/28px var(--font-sans); white-space: nowrap }
.heading > :nth-child(-n + 2) { text-align: end }

.line[data-tone] { background: color-mix(in srgb, var(--ink) 9%, transparent) }
.line.pointed { background: var(--marker) }
.line[data-tone=faded] .pasted, .note .pasted { color: var(--muted-foreground) }

/* Only the pasted text can be selected, so a copy of some rows has none of the markup in it. */
.line > :not(.pasted), .gap { user-select: none }
.pasted { white-space: pre-wrap; overflow-wrap: anywhere; tab-size: 4 }
.pasted samp { font: inherit }
.row-number { text-align: end; color: var(--muted-foreground); font-size: 11px }

.bracket, .remark { position: relative; color: var(--ink); font: 11px/18px var(--font-sans); white-space: nowrap }
.bracket { display: flex; justify-content: end; padding-inline-end: 13px }
.bracket b { font-weight: 600 }
.remark { grid-column: -2; padding-inline-start: 14px; white-space: normal }

.remark span {
  position: absolute;
  z-index: 1;
  display: -webkit-box;
  -webkit-box-orient: vertical;
  -webkit-line-clamp: var(--room);
  overflow: hidden;
  color: var(--ink);
}

.remark .title { font-weight: 600 }

[data-place]::before { content: ""; position: absolute; inset-block: 0; width: 7px; border: 0 solid }
.bracket::before { inset-inline-end: 0; border-inline-start-width: 2px }
.remark[data-place]::before { inset-inline-start: 0; border-inline-end-width: 2px }
[data-place=top]::before, [data-place=only]::before { top: 3px; border-top-width: 2px }
[data-place=bottom]::before, [data-place=only]::before { bottom: 3px; border-bottom-width: 2px }

.line svg { width: 100%; height: 0; min-height: 100%; overflow: visible }
.draw { fill: var(--ink); opacity: 0.6 }
.door.open { width: 8px; margin-inline: auto; background: var(--door) }
.axis { display: flex; justify-content: space-between; gap: 6px; overflow: hidden }
.axis small { font: inherit; color: var(--alarm) }

.gap, .line.unreadable { background: var(--hatching) }
.line.unreadable.pointed { background-color: var(--marker) }
.unreadable:not([data-tone]) { --ink: var(--unknown) }
.gap { margin: 0; padding-block: 6px; border-block: 1px dashed var(--unknown); text-align: center; font: 600 11px/18px var(--font-sans) }
.gap span { padding: 2px 10px; border-radius: 9px; background: var(--paper) }

/* With less room the notes give way first, since the list of spells has them too. */
@container (width < 780px) {
  .line { grid-template-columns: 2.4rem 6.6rem min(var(--text-width), 45cqw) 1fr 6cqw 1.6rem 10px }
  .remark { padding: 0; font-size: 0; white-space: nowrap }
  .remark span, .axis-name, .spell-heading { display: none }
}

@container (width < 580px) {
  .line {
    grid-template-columns: 1.9rem 4.2rem min(var(--text-width), 54cqw) 1fr 8px;
    column-gap: 4px;
    font-size: 10px;
  }

  .bracket, .row-number, .heading span { font-size: 10px }
  .bracket { padding-inline-end: 10px }
  .power, .door, .length { display: none }
}
