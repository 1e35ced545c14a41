.overview { padding: 8px 16px; border-bottom: 1px solid var(--border); background: var(--paper) }
header { display: flex; flex-wrap: wrap; align-items: baseline; justify-content: space-between; gap: 0 16px }
p { margin: 0 }
.complaint { font-style: italic }
.complaint .badge { margin-inline-end: 8px; font-style: normal }
.coverage, .tallies { color: var(--muted-foreground); font-size: 12px }

.lanes { position: relative; margin: 8px 0 20px 48px; cursor: crosshair; touch-action: pan-y; user-select: none }
.lanes span { position: absolute; color: var(--muted-foreground); font-size: 11px; line-height: 16px; white-space: nowrap }
svg { position: absolute; inset: 0; width: 100%; height: 100%; overflow: visible }
path { vector-effect: non-scaling-stroke }
path[data-kind], path[data-tone] { fill: var(--ink) }
path[data-kind=power_cut] { fill-opacity: 0.3 }
path[data-kind=failed_start], path[data-kind=power_cut], path[data-kind=door] { stroke: var(--ink); stroke-width: 0.5 }

.lane { position: relative }
.lane span { top: 50%; right: calc(100% + 8px); translate: 0 -50% }
.temperature { height: 72px }
.temperature span { color: var(--alarm) }
.power { height: 26px }
.door { height: 7px; margin-top: 4px }

.spells { opacity: 0.2 }
.spells[data-tone=faded] { opacity: 0.12 }
.gaps { fill: url(#hatching); stroke: var(--unknown); stroke-width: 0.5 }
pattern path { stroke: var(--unknown); stroke-width: 0.7 }
.in-view { fill: none; stroke: var(--primary-text); stroke-width: 1.5 }
.days span { top: 100%; padding: 2px 0 0 4px; border-left: 1px solid var(--unknown) }

.tallies { display: flex; flex-wrap: wrap; gap: 0 18px; margin: 0 0 0 48px; padding: 0; list-style: none }
.tallies li { display: flex; align-items: center; gap: 6px; margin: 0 }
.tallies li::before { content: ""; width: 10px; height: 10px; border-radius: 2px; background: var(--ink) }
.tallies [data-kind=unknown]::before { background: var(--hatching); box-shadow: inset 0 0 0 1px var(--ink) }

@media (max-width: 760px) {
  .overview { padding-inline: 10px }
  .complaint { overflow: hidden; font-size: 11px; text-overflow: ellipsis; white-space: nowrap }
  .coverage, .tallies, .days span { font-size: 10.5px }
  .temperature { height: 44px }
  .power { height: 18px }
  .tallies { gap: 0 10px; margin: 0 }
  .days span { width: 32px; overflow: hidden; word-spacing: 20px }
}
