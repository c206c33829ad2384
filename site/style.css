@import "stet/look";

/* The blue-green of machine-tool enamel. The build works out the page's other colors from it. */
@palette { color: #1c6580; gray: cool }

:root { --radius: 6px }

.account { display: flex; align-items: center; gap: .5rem; color: inherit; text-decoration: none }
.actions { justify-content: end; flex-wrap: nowrap; --gap: .25rem }
.pair { display: grid; grid-template-columns: 1fr 1fr; gap: 1rem }
.columns.top { align-items: start }

/* A dialog that's opened from a table's cell mustn't inherit that cell's text styles. */
dialog { white-space: normal; text-align: start }

/* Signing in */
.welcome {
  display: grid;
  grid-template-columns: repeat(auto-fit, minmax(min(100%, 20rem), 1fr));
  align-items: center;
  align-content: center;
  gap: 3rem;
  max-width: 60rem;
  min-height: 100dvh;
  margin-inline: auto;
  padding: 2rem 1.25rem;
}
.welcome h1 { font-size: clamp(1.75rem, 4vw, 2.5rem); line-height: 1.15 }
.welcome .muted { font-size: 1.05rem }
.wordmark { display: flex; align-items: center; gap: .5rem; color: var(--primary-text); font-size: 1.15rem; font-weight: 650 }
.sign-in { width: 100%; max-width: 24rem; margin-inline: auto }
.signed-out { visibility: hidden }
.sign-in-again { width: 26rem; border: 0; background: none; box-shadow: none }
.sign-in-again[open] { display: grid; gap: 1rem }
.sign-in-again > .row { order: -1 }
.sign-in-again::backdrop { background: var(--background) }
fieldset[name=code] { display: contents }

/* A shift's load, in a table's cell */
.sparkline { display: inline-flex; align-items: end; gap: 1px; width: 7rem; height: 1.5rem; background: var(--secondary); border-radius: 2px }
.sparkline > span { flex: 1; background: var(--chart-1) }
.sparkline > .full { background: var(--warning-mark) }
