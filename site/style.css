@import "stet/look";

@palette { color: #12708f; gray: cool }

:root {
  --spacing: 3.5px;
  --font-size: 14px;
  --paper: light-dark(#fff, #11161b);
  --panel: light-dark(#f4f7f9, #171e25);
  --trace: light-dark(#1d2b36, #dce6ee);
  --run: light-dark(#1670b0, #62b3ee);
  --defrost: light-dark(#7d4bc2, #bb98f2);
  --cut: light-dark(#b0237f, #f58ccd);
  --door: light-dark(#1b7d55, #55c795);
  --alarm: light-dark(#c62f1c, #ff8672);
  --doubt: light-dark(#96620a, #ebb94f);
  --unknown: light-dark(#63707c, #93a1ae);
  --marker: light-dark(#fff0a3, #4d4213);
  --hatching: repeating-linear-gradient(135deg, #8895a155 0 1px, transparent 1px 6px);
}

/* Each kind of finding has one ink, wherever it's drawn. */
[data-kind=run] { --ink: var(--run) }
[data-kind=defrost] { --ink: var(--defrost) }
[data-kind=power_cut] { --ink: var(--cut) }
[data-kind=door] { --ink: var(--door) }
[data-kind=failed_start], [data-kind=short_cycling], [data-kind=overdue_defrost] { --ink: var(--alarm) }
[data-tone=unexplained] { --ink: var(--alarm) }
[data-kind=unclear], [data-tone=uncertain] { --ink: var(--doubt) }
[data-kind=unknown], [data-kind=rest], [data-tone=faded] { --ink: var(--unknown) }

.curve, .limit { fill: none; vector-effect: non-scaling-stroke }
.curve { stroke: var(--trace); stroke-width: 1.3; stroke-linecap: round; stroke-linejoin: round }
.limit { stroke: var(--alarm); stroke-dasharray: 3 3; opacity: 0.55 }

.app { display: flex; flex-direction: column; height: 100dvh; min-height: 36rem; background: var(--panel) }
.desk { display: flex; flex: 1; min-height: 0 }
.desk > :first-child { flex: 1; min-width: 0 }
.findings { display: flex; flex-direction: column; height: 100%; overflow-y: auto }
.topics { flex: none; margin: 0; padding-inline: 16px }
.findings-body { flex: 1; min-height: 120px; margin: 0; padding: 0; overflow: auto }

.bar {
  display: flex;
  flex-wrap: wrap;
  align-items: center;
  gap: 8px 12px;
  padding: 8px 16px;
  border-bottom: 1px solid var(--border);
  background: var(--paper);
}

.bar h1 { display: flex; align-items: center; gap: 8px; margin: 0 12px 0 0; font-size: 17px }
.bar h1 svg { width: 22px; height: 22px; color: var(--primary-text) }
.tools { display: flex; margin-inline-start: auto }
.log-name { max-width: 9rem; overflow: hidden; text-overflow: ellipsis; white-space: nowrap }

@media (max-width: 760px) {
  .bar { gap: 4px 8px; padding: 4px 10px 6px }
  .bar > .primary, .bar > .segmented { order: 1 }
  .bar > .primary svg { display: none }
  .bar > .segmented { max-width: 100%; overflow-x: auto }
}
