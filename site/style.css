@import "stet/look";

@palette { color: #a78bfa }

:root {
  --radius: 12px;
  --font-heading: "Cooper Black", Georgia, "Liberation Serif", serif;
  --night: #171233;
  --panel: #261e4d;
  --gold: #ffd166;
  --cream: #fff4dc;
  --mint: #7ee8c7;
  --alarm: #ff8593;
  --ribbon: #8fc1ff;
  --quiet: #b9b1dc;
}

body { margin: 0; background: var(--night) }

/* The fairground fills the window, and the booth stands beside it. */
.fair {
  display: grid;
  grid-template: 100dvh / minmax(0, 1fr) 21rem;
}

.stage {
  position: relative;
  container-type: size;
  display: grid;
  place-items: center;
  overflow: clip;
  background: #11222e;
}

.scene { position: relative; width: 100cqmin; height: 100cqmin }
.scene canvas { position: absolute; max-width: none }
#pool { inset: 0; width: 100%; height: 100%; cursor: crosshair; user-select: none }
/* The pool's focus ring follows the boardwalk. */
#pool:focus-visible { border-radius: 50%; outline: 2px solid #ffd16680; outline-offset: -3px }
.phase-finished .fairground { filter: brightness(0.55) }
.phase-finished #pool { cursor: auto; border-radius: 0; outline: none }
.phase-riding #pool { touch-action: none }

/* The pool's canvas shows 800 by 800 of the fairground's 2,000 by 1,000. */
.fairground { left: -75%; top: -12.5%; width: 250%; height: 125% }

/* Says why a press did nothing. */
.advice {
  position: absolute;
  top: 0.8rem;
  margin: 0 0.5rem;
  padding: 0.45rem 1.1rem;
  border-radius: 2rem;
  color: #8f1530;
  background: var(--cream);
  box-shadow: 0 2px 1rem #0008;
  font-weight: 600;
  pointer-events: none;
}

.advice:empty { opacity: 0 }

/* The booth has a striped awning along its top. */
.booth {
  display: flex;
  flex-direction: column;
  gap: 0.9rem;
  padding: 3.1rem 1.25rem 1.25rem;
  overflow-y: auto;
  color: var(--cream);
  background:
    radial-gradient(circle at 25% 0, #d9435b 0.72rem, transparent 0.76rem) 0 1.2rem / 3rem 1rem repeat-x local,
    radial-gradient(circle at 75% 0, var(--cream) 0.72rem, transparent 0.76rem) 0 1.2rem / 3rem 1rem repeat-x local,
    linear-gradient(90deg, #d9435b 50%, var(--cream) 50%) 0 0 / 3rem 1.22rem repeat-x local,
    linear-gradient(#221a48, var(--night) 60%);
  box-shadow: 0 0 2rem #000a;
  z-index: 1;
}

.fair button:not(.plain, .ghost) { border-color: transparent; color: var(--cream); background: #3a2f73; font-weight: 600 }
.fair button.primary:not(.plain) { color: #2a1640; background: var(--gold) }
.fair button:not(.plain):hover { filter: brightness(1.12) }

.booth > * { flex: none }
.booth p, .booth h1, .booth h2, .booth ul, .booth dl { margin: 0 }
.booth ul { padding: 0; list-style: none }
.booth > p { font-size: 0.95rem; line-height: 1.5 }
.booth > p strong, .stars { color: var(--gold) }
.ribbons { color: var(--ribbon) }
.booth .muted { color: var(--quiet); font-size: 0.875rem }
.booth h1 { font-size: 1.35rem }

.marquee h1 { font-size: 2.6rem; line-height: 1.02 }
.marquee h1.stars { font-size: 2.2rem }
.marquee .ribbons { font: 700 1.5rem / 1.4 var(--font-heading) }

.booth .eyebrow, .tally dt, .roster h2 {
  color: var(--quiet);
  font: 600 0.72rem / 1.8 var(--font-sans);
  letter-spacing: 0.09em;
  text-transform: uppercase;
}

.shimmer {
  background: linear-gradient(100deg, #8ff5dc, #9cc2ff, #f5a3e6, #8ff5dc) 0 0 / 200%;
  background-clip: text;
  color: transparent;
}

/* Each ride is a ticket, with a notch at each end of its perforation. */
.tickets { display: grid; gap: 0.6rem; margin-top: 0.4rem }

.ticket {
  display: grid;
  grid-template-columns: 1fr 4.6rem;
  align-items: center;
  gap: 0;
  padding: 0 0 0 1rem;
  border-radius: 8px;
  color: #2a1640;
  text-align: start;
  background:
    radial-gradient(circle at calc(100% - 4.6rem) 0, var(--night) 6px, transparent 6.5px),
    radial-gradient(circle at calc(100% - 4.6rem) 100%, var(--night) 6px, transparent 6.5px),
    var(--paper);
  transition: rotate 0.15s, filter 0.15s;
}

.ticket:hover { rotate: -1deg; filter: brightness(1.07) }
.ticket-morning { --paper: var(--gold) }
.ticket-afternoon { --paper: var(--mint) }
.ticket-evening { --paper: #f5a9e2 }
.ticket strong { display: block; font: 700 1.2rem var(--font-heading) }
.ticket small { color: inherit; font-size: 0.8rem }

.stub {
  display: grid;
  place-content: center;
  height: 4.3rem;
  border-left: 2px dashed #2a164055;
  font-weight: 700;
  line-height: 1.25;
  text-align: center;
}

.best-ribbons { display: flex; align-items: center; justify-content: center; gap: 0.1rem }

.tally { display: flex; justify-content: space-between; gap: 0.5rem }
.tally dd { margin: 0; font: 700 1.5rem / 1.1 var(--font-heading); font-variant-numeric: lining-nums }

.tools { display: grid; grid-template-columns: repeat(3, 1fr); gap: 0.5rem }

.tools button {
  position: relative;
  display: grid;
  justify-items: center;
  gap: 0.15rem;
  padding: 0.65rem 0 0.5rem;
  border-radius: var(--radius);
  color: var(--cream);
  background: var(--panel);
  font-weight: 700;
}

.tools button:hover { background: #362b6b }
.tools button[aria-pressed="true"] { color: #2a1640; background: var(--gold) }
.tools svg { width: 1.6rem; height: 1.6rem }
.tools kbd { position: absolute; top: 0.3rem; right: 0.5rem; padding: 0; border: 0; background: none; box-shadow: none; color: inherit; opacity: 0.75 }
.booth .hint { min-height: 2.6rem }
.soap { --fill: linear-gradient(90deg, #8ff5dc, #9cc2ff, #f5a3e6); display: flex; font-weight: 700; align-items: center; gap: 0.7rem }
.soap.low { --fill: var(--alarm) }
.booth .soap progress { height: 0.9rem }

.roster h2, .roster li {
  display: grid;
  grid-template-columns: 3rem 1fr 4.2rem 2.9rem;
  align-items: center;
  gap: 0.4rem;
  padding: 0 0.6rem;
}

.roster h2 { letter-spacing: 0.03em; white-space: nowrap }
.roster h2 :first-child { grid-column: span 2 }
.roster h2 :last-child, .seconds { text-align: end; font-variant-numeric: tabular-nums }
.roster > p { padding: 0.4rem 0.6rem }
.roster li { row-gap: 0; margin-top: 0.2rem; padding-block: 0.2rem; line-height: 1.35; border-radius: 8px; background: var(--panel); font-size: 0.875rem }
.roster li { --fill: var(--mint) }
.roster li.unhappy { --fill: var(--alarm); background: #4d1d40 }
.mood { color: var(--fill) }

.wish { grid-column: 1 / -1; display: flex; align-items: center; gap: 0.35rem; color: var(--quiet) }
.wish .words { margin-inline-end: auto }
.wish .reached { font-variant-numeric: tabular-nums }
.wish.counting { color: var(--cream); font-weight: 700 }
.wish.won { color: var(--ribbon) }
.roster .missed .words { text-decoration: line-through }
.sign { display: inline-flex }
.sign svg { fill: currentColor }

.booth progress { width: 100%; height: 0.5rem; appearance: none; border: 0; border-radius: 1rem; overflow: hidden; background: #0007 }
.booth progress::-webkit-progress-bar { height: 100%; background: none }
.booth progress::-webkit-progress-value { height: 100%; background: var(--fill) }
.booth progress::-moz-progress-bar { background: var(--fill) }

/* High contrast takes away backgrounds, so a bar is outlined and filled in the theme's own ink. */
@media (forced-colors: active) {
  .booth progress { --fill: CanvasText; forced-color-adjust: none; border: 1px solid CanvasText; background: Canvas }
}

.choices { display: grid; grid-template-columns: 1fr 1fr; gap: 0.5rem }
.choices .primary, .choices .whole { grid-column: span 2 }
.verdicts { display: grid; gap: 0.3rem }
.verdicts p { grid-column: span 2 }

.verdicts li {
  display: grid;
  grid-template-columns: 1fr auto;
  align-items: baseline;
  margin: 0;
  padding: 0.35rem 0.6rem;
  border-radius: 8px;
  background: var(--panel);
  font-size: 0.875rem;
}

.legend { display: grid; gap: 0.3rem; margin: 0; padding: 0; color: var(--quiet); font-size: 0.85rem }
.legend li { display: grid; grid-template-columns: 1.7rem 1fr; align-items: center; gap: 0.5rem; margin: 0 }
.legend b { justify-self: center }
.shrinking { color: #ffb8d2 }
.growing { color: var(--mint) }
.swatch { width: 1.6rem; border-top: 3px solid var(--gold) }
.swatch.thin { border-top: 3px dashed #ff5d6c }

.dial {
  width: 1.1rem;
  height: 1.1rem;
  border: 3px solid var(--cream);
  border-left-color: #fff3;
  border-radius: 50%;
  rotate: 45deg;
}

dialog.help { width: min(46rem, 100vw - 1.5rem); max-width: none; color: var(--cream); background: #221a48; --column-width: 17rem }
.help h2 { font: 700 1.7rem var(--font-heading) }
/* The focused button stays in view, or a small screen would open at the end of the help. */
dialog.help { padding-bottom: 0 }
.help footer { position: sticky; bottom: 0; margin: 0; padding-block: 0.7rem 1rem; background: inherit }
.remedies { display: block; margin: 0 }
.remedies dt { color: var(--gold); font-weight: 700 }
.remedies dd { margin: 0 0 0.7rem }
.wishes h3, .wishes p { margin: 0.4rem 0 }
.wishes h3 { font: 700 1.25rem var(--font-heading) }
.wishes .remedies { display: grid; grid-template-columns: repeat(auto-fit, minmax(12rem, 1fr)); gap: 0 1.2rem }
.wishes dt { display: flex; align-items: center; gap: 0.35rem }

@media (hover: none) {
  .tools kbd, .help .keyboard { display: none }
}

/* In a tall window, the booth goes under the pool, and scrolls by itself. */
@media (orientation: portrait) {
  .fair { grid-template: min(100vw, 56dvh) minmax(0, 1fr) / minmax(0, 1fr); height: 100dvh }
  .booth { padding: 2.4rem 1rem 1rem; gap: 0.7rem }
  .marquee h1 { font-size: 1.9rem }
  .tools button { padding: 0.4rem 0 0.3rem }
  .tally div { display: flex; align-items: baseline; gap: 0.3rem }
  .booth .tally dt { letter-spacing: 0; text-transform: none; font-size: 0.8rem }
}
