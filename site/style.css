@import "stet/look";
@import "./board.css";

/* The blue-green of machine-tool enamel. The build works out the page's other colors from it. */
@palette { color: #1c6580; gray: cool }

:root { --radius: 6px }

.account { display: flex; align-items: center; gap: .5rem; color: inherit; text-decoration: none }
.actions { justify-content: end; flex-wrap: nowrap; --gap: .25rem }
.pair { display: grid; grid-template-columns: 1fr 1fr; gap: 1rem }
/* Each select is at least as wide as its longest choice, so they stack where that doesn't fit. */
.period { --gap: 1rem }
.period > label { flex: auto }
.verdicts { display: grid; gap: .4rem }
.verdicts > p { margin: 0 }
.wait-offer { display: grid; gap: .6rem; padding: .7rem .8rem; border: 1px solid var(--border); border-radius: var(--radius) }
.wait-offer > p { margin: 0 }
.alert > .row { flex: 1; max-width: none }
.columns.top { align-items: start }

/* A dialog that's opened from a table's cell mustn't inherit that cell's text styles. */
dialog { white-space: normal; text-align: start }
/* A machine's name may be one long word. */
dialog :is(h2, p, strong), .wait-offer button { overflow-wrap: anywhere }
.wait-offer button { max-width: 100%; height: auto; padding-block: .35rem; white-space: normal }

/* Signing in */
.welcome {
  display: grid;
  grid-template-columns: repeat(auto-fit, minmax(min(100%, 20rem), 1fr));
  align-items: center;
  align-content: center;
  gap: 3rem;
  max-width: 60rem;
  min-height: 100dvh;
  margin-inline: auto;
  padding: 2rem 1.25rem;
}
.welcome h1 { font-size: clamp(1.75rem, 4vw, 2.5rem); line-height: 1.15 }
.welcome .muted { font-size: 1.05rem }
.wordmark { display: flex; align-items: center; gap: .5rem; color: var(--primary-text); font-size: 1.15rem; font-weight: 650 }
.sign-in { width: 100%; max-width: 24rem; margin-inline: auto }
.signed-out { visibility: hidden }
.sign-in-again { width: 26rem; border: 0; background: none; box-shadow: none }
.sign-in-again[open] { display: grid; gap: 1rem }
.sign-in-again > .row { order: -1 }
.sign-in-again::backdrop { background: var(--background) }
fieldset[name=code] { display: contents }

/* A shift's load, in a table's cell */
.sparkline { display: inline-flex; align-items: end; gap: 1px; width: 7rem; height: 1.5rem; background: var(--secondary); border-radius: 2px }
.sparkline > span { flex: 1; background: var(--chart-1) }
.sparkline > .full { background: var(--warning-mark) }

/* Ratings */
.pips { display: inline-flex; gap: 2px; vertical-align: middle }
.pips > i { width: .45em; height: .45em; border-radius: 50%; background: currentColor }
.level-unrated { background: none; box-shadow: inset 0 0 0 1px var(--border); color: var(--muted-foreground) }
.level-beginner { background: var(--warning-soft); color: var(--warning) }
.level-improving { background: var(--selected); color: var(--primary-text) }
.level-practiced { background: var(--success-soft); color: var(--success) }
.my-ratings { color: inherit; text-decoration: none; --gap: 1rem }
.rating:hover > .badge { box-shadow: inset 0 0 0 1px currentColor }

.skill { display: grid; grid-template-columns: 1fr auto; align-items: start; gap: 1rem }
.skill > div > * { margin: 0 }
.skill > div > h2 { color: var(--muted-foreground); font-size: 1em; font-weight: 500 }
.skill-level { font-size: 1.6rem; font-weight: 650; line-height: 1.3 }
.ladder { grid-column: 1 / -1; align-self: end; display: flex; gap: 4px; color: var(--muted-foreground); font-size: .8rem }
.ladder > span { flex: 1; padding-top: .35rem; border-top: 6px solid var(--accent) }
.ladder > .reached { border-color: var(--primary); color: var(--foreground) }

.choices { display: grid; gap: .4rem; padding: 0; border: 0 }
.choices > label { display: flex; align-items: center; gap: .75rem; padding: .55rem .8rem; border: 1px solid var(--border); border-radius: var(--radius); cursor: pointer }
.choices > label:has(:checked) { border-color: var(--ring); background: var(--selected) }
.choices > label > span:first-of-type { flex: 1 }
.choices small { display: block; color: var(--muted-foreground) }
.choices .pips { color: var(--primary-text); font-size: 1.3rem }

.student-summary { padding: .6rem .8rem; border-radius: var(--radius); background: var(--muted) }

/* A list of bookings or requests */
:is(.bookings, .requests) > li { gap: .9rem }
:is(.bookings, .requests) > li > div > small { white-space: normal }
.requests .lack { color: var(--warning) }
.calendar-leaf { flex: none; display: grid; width: 3rem; border: 1px solid var(--border); border-radius: var(--radius); background: var(--card); color: inherit; text-align: center; text-decoration: none; overflow: hidden }
.calendar-leaf small { background: var(--primary); color: var(--primary-foreground); font-size: .72rem }
.calendar-leaf strong { font-size: 1.15rem }
.losses ul { max-height: 12rem; margin-top: .25rem; padding-inline-start: 1.1rem; overflow-y: auto }
