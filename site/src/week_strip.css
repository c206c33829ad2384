.week { display: grid; grid-template-columns: auto repeat(7, minmax(0, 1fr)) auto; gap: .4rem }
a { border-radius: var(--radius); color: inherit; text-decoration: none }
a:hover { background: var(--muted) }
.step { display: grid; place-items: center; width: 1.75rem; color: var(--muted-foreground) }

.day { display: flex; flex-direction: column; gap: .3rem; padding: .55rem .7rem; border: 1px solid var(--border) }
.day.closed { color: var(--muted-foreground) }
.day[aria-current] { border-color: var(--ring); background: var(--selected); box-shadow: 0 0 0 1px var(--ring) }
.date { display: flex; align-items: center; gap: .35rem }
.own { width: .5rem; height: .5rem; margin-inline-start: auto; border-radius: 50%; background: var(--primary) }
.hours { flex: 1; display: grid; align-content: start; color: var(--muted-foreground) }
.hours small { font-size: .78rem }
.fullness { display: flex; height: 5px; border-radius: 3px; background: var(--accent); overflow: hidden }
.fullness > span { background: var(--chart-1) }

@media (max-width: 60rem) {
  .week { gap: .15rem }
  .step { width: 1.25rem }
  .day { position: relative; padding: .4rem .2rem; font-size: .8rem }
  .date { flex-direction: column; gap: 0 }
  .date strong { font-size: 1.1rem }
  .own { position: absolute; inset: -.2rem -.1rem auto auto }
  .hours { display: none }
}
