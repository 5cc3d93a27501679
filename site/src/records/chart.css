.chart { display: grid; margin-top: 12px; grid-template: 112px auto / auto 1fr; gap: 2px 6px; font-size: 0.75rem; color: var(--muted-foreground) }
.axis { display: flex; flex-direction: column; justify-content: space-between; margin-block: -0.5em; line-height: 1; text-align: right }

.plot {
  position: relative;
  display: grid;
  grid-template: 100% / repeat(18, minmax(0, 1fr));
  background: linear-gradient(var(--line) 1px, transparent 1px) 0 0 / 100% 50%;
}
.plot svg { position: absolute; inset: 0; width: 100%; height: 100%; overflow: visible; pointer-events: none }
.blank { grid-column: 1 / -1; align-self: end; padding-bottom: 20px; text-align: center }

.column { display: flex; flex-direction: column; align-items: stretch; justify-content: end; gap: 0; min-width: 0; height: 100%; min-height: 0; padding: 0 3px; border-radius: 4px }
.column:hover, .column[aria-pressed="true"] { background: #33291d1f }
.column span { flex: none; transition: height 0.5s }
.at-home { background: var(--ours) }
.away { background: #f0a184 }
.lost { background: #b9d6ec }

.cousin { fill: none; stroke: var(--ink); stroke-width: 1.5; stroke-linecap: round; vector-effect: non-scaling-stroke }
.dot { stroke-width: 6 }

.generations { grid-column: 2; display: grid; grid-template-columns: repeat(3, 1fr); gap: 6px; text-align: center }
.generations span { border-top: 2px solid var(--line) }

.legend { display: flex; flex-wrap: wrap; justify-content: center; gap: 0 14px; padding: 0; font-size: 0.75rem; list-style: none }
.legend li { display: flex; align-items: center; gap: 5px; margin: 0 }
.legend i { width: 11px; height: 11px; border-radius: 2px }
.legend .cousins-line { width: 16px; height: 2px; background: var(--ink) }

@media (max-width: 600px) {
  .column { padding: 0 1px }
}
