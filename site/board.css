/* A shift on the booking sheet */
.board { display: grid; grid-template-columns: minmax(0, 1fr); gap: .75rem }
.board > header { display: flex; flex-wrap: wrap; align-items: center; gap: .25rem .75rem; margin: 0 }
.board > header > h2 { flex: none; margin: 0 }
.board > header > .actions { margin-inline-start: auto }

/* Every lane has the same columns: a name, and then one for each half hour. */
.scroller { overflow-x: auto }
.lanes { --name-width: 10.5rem; display: grid; gap: 3px; min-width: calc(var(--name-width) + var(--slots) * 2.4rem) }
.lane { display: grid; grid-template-columns: var(--name-width) repeat(var(--slots), minmax(0, 1fr)); gap: 3px }
.lane > .name, .cell { grid-template-columns: minmax(0, 1fr); gap: 0 }
.lane > .name { border-radius: 0; position: sticky; inset-inline-start: 0; z-index: 1; display: grid; align-content: center; padding-inline-end: .5rem; background: var(--card); line-height: 1.3 }
/* Names may differ only at the end, so they wrap, and their row grows. */
.lane > .name strong { overflow-wrap: anywhere; white-space: normal }
.lane > .name small { overflow: hidden; color: var(--muted-foreground); text-overflow: ellipsis; white-space: nowrap }
.lathe + .mill { margin-top: .5rem }

.axis > span { height: 1.4rem; padding-inline-start: .3rem; color: var(--muted-foreground); font-size: .78rem; white-space: nowrap }
.axis > .hour { border-inline-start: 1px solid var(--input) }
.axis > .now { box-shadow: inset 0 -3px var(--destructive) }

.chart { margin-bottom: .5rem }
.load { display: grid; gap: .15rem; text-align: center; font-size: .8rem; font-variant-numeric: tabular-nums }
.gauge { display: flex; align-items: end; height: 5.25rem; background: var(--secondary) }
.gauge > span { flex: 1; background: var(--chart-1); transition: height .3s }
.segmented-gauge { mask: linear-gradient(transparent 2px, #000 0) 0 0 / 100% calc(100% / var(--points)) }
.load.full .gauge > span { background: var(--warning-mark) }
.load.full .figure { color: var(--warning); font-weight: 700 }
.limit { color: var(--muted-foreground); font-size: .72rem; line-height: 1; white-space: nowrap }
.load.past .gauge { opacity: .45 }

.cell { position: relative; display: grid; align-content: center; min-width: 0; height: 2.9rem; padding-inline: .5rem; border-radius: 4px; font-size: .85rem; line-height: 1.3; text-align: start }
.machine > .name { padding-block: .25rem }
.machine > .cell { height: auto; min-height: 2.9rem }
.cell > * { overflow: hidden; text-overflow: ellipsis; white-space: nowrap }
.cell small { color: inherit; font-size: .75rem }
.cell.open { background: var(--card); box-shadow: inset 0 0 0 1px color-mix(in oklab, var(--input) 60%, transparent) }
.cell.short { background: repeating-linear-gradient(135deg, color-mix(in oklab, var(--warning-mark) 40%, transparent) 0 2px, var(--warning-soft) 2px 8px) }
.cell.shut { background: var(--muted) }
.cell.down { border: 1px dashed var(--input); color: var(--muted-foreground) }
.cell.taken { background: var(--accent); color: var(--muted-foreground) }
.taken > button { position: absolute; inset-block: 0; border-radius: 4px }
.taken > button:hover, button.cell.short:hover { box-shadow: inset 0 0 0 2px var(--ring) }
button.open::after { content: "+"; color: var(--primary-text); font-size: 1.1rem; text-align: center; opacity: .55 }
button.cell.open:hover { background: var(--selected); box-shadow: inset 0 0 0 2px var(--ring) }
button.name:hover strong { color: var(--primary-text); text-decoration: underline }
.booked > span { font-weight: 600 }
.cell.level-3 { background: var(--primary); color: var(--primary-foreground) }
.cell.level-2 { background: color-mix(in oklab, var(--chart-1) 35%, var(--selected)); color: var(--foreground) }
.cell.level-1 { background: color-mix(in oklab, var(--chart-1) 6%, var(--selected)); color: var(--foreground) }
.booked.own { background: var(--primary); color: var(--primary-foreground) }

.waiting { display: grid; grid-template-columns: minmax(0, 1fr); gap: .4rem; margin-top: .5rem }
.waiting > * { margin: 0 }

.legend { display: flex; flex-wrap: wrap; gap: .4rem 1.25rem; padding: 0; color: var(--muted-foreground); font-size: .85rem; list-style: none }
.legend li { display: flex; align-items: center; gap: .4rem; margin: 0 }
.legend .cell { width: 1.4rem; height: 1.1rem }

@media (max-width: 40rem) {
  .board { padding: .75rem }
  .lanes { --name-width: 5.5rem }
  .chart > .name small { white-space: normal }
}
