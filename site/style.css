@import "stet/look";

@palette { color: #f2b266; gray: cool }

:root {
  --radius: 10px;
  --surface: #111827;
  --prose-gray: #ced5e1;
  --warning-red: #ff8a80;
  --font-heading: "Iowan Old Style", "Palatino Linotype", Palatino, Charter, Georgia, serif;

  /* Evidence for forward is amber wherever it's shown, and evidence for backward is violet. */
  --forward: #ffc46b;
  --backward: #b9a5ff;
}

body {
  background: radial-gradient(110rem 50rem at 30% -10rem, #1c2744, #0b101b 70%) #0b101b;
  min-height: 100dvh;
}

.page {
  --background: var(--surface);
  --card: var(--surface);
  --popover: var(--surface);
  --muted: #1f2940;

  display: grid;
  gap: 1.25rem;

  /* The page is as wide as it can be while a clip and its controls still fit the window's height. */
  max-width: clamp(60rem, (100dvh - 13rem) * 1.6 + 29rem, 100rem);
  margin-inline: auto;
  padding: 1.25rem clamp(0.75rem, 3vw, 2rem) 3rem;
  background: none;
}

h1, h2 { font-family: var(--font-heading); font-weight: 500; line-height: 1.1 }
h2, h3, p { margin: 0 }
.contents { display: contents }

/* The picture is on the left, and the words are beside it. */
.layout {
  display: grid;
  grid-template-columns: minmax(0, 1fr) 23rem;
  gap: 1.25rem 2rem;
  align-items: start;
}

.panel { position: relative; display: grid; gap: 1rem }

.stage {
  margin: 0;
  overflow: hidden;
  border: 1px solid #ffffff1c;
  border-radius: 14px;
  background: var(--surface);
  box-shadow: 0 1.5rem 4rem #0008;
}

.stage canvas { display: block; width: 100%; height: auto }

.transport {
  display: flex;
  flex-wrap: wrap;
  align-items: center;
  gap: 0.5rem 0.75rem;
  padding: 0.6rem 0.9rem;
}

.transport .end { margin-inline-start: auto }

/* The bar is gray, since amber would hint at forward. */
.transport progress { flex: 1; height: 4px }
.transport progress::-webkit-progress-value { background: #cbd5e1; transition: none }
.transport progress::-moz-progress-bar { background: #cbd5e1 }

.stage figcaption { margin: 0; padding: 0 0.9rem 0.75rem; font-size: 0.875rem; text-align: center }

/* This is under the picture, since the lip can be anywhere in it. */
.running { margin-bottom: -0.5rem; padding-top: 0.3rem; font-size: 0.875rem; font-weight: 600; text-align: center }

/* The slider is invisible, and the graph under it shows where it is. */
.scrubber { position: relative; flex: 1; min-width: 0; height: 3.25rem; border-radius: 4px }
.scrubber svg, .scrubber input { position: absolute; inset: 0; width: 100%; max-width: none; height: 100%; margin: 0 }
.scrubber input { opacity: 0; cursor: ew-resize }
.scrubber:has(:focus-visible) { outline: 2px solid var(--ring); outline-offset: 3px }
.scrubber polygon { fill: currentColor; fill-opacity: 0.75 }
.scrubber line { vector-effect: non-scaling-stroke }
.scrubber .zero { stroke: #64748b }
.scrubber .playhead { stroke: white; stroke-width: 2 }
.scrubber .unplayed { fill: var(--surface); fill-opacity: 0.7 }

.so-far { display: grid; width: 4.25rem; line-height: 1.2; text-align: center }
.so-far strong { font-size: 1.35rem; font-variant-numeric: tabular-nums }

.masthead { display: flex; align-items: center; gap: 0.25rem }
.masthead h1 { margin: 0 auto 0 0; font-size: clamp(1.25rem, 5vw, 1.75rem) }

.way-forward { color: var(--forward) }
.way-backward { color: var(--backward) }

.outcome-right { --outcome: #6fdca4 }
.outcome-wrong { --outcome: var(--warning-red) }
.outcome-lucky, .outcome-fooled { --outcome: #7cc8f0 }
.outcome-blank { --outcome: #aab3c2 }

.page .card { border: 1px solid #ffffff1c; border-radius: 14px; background: var(--surface); padding: 1.25rem }
.eyebrow { color: var(--muted-foreground); font-size: 0.75rem; letter-spacing: 0.08em; text-transform: uppercase }
:is(.welcome, .finding) > p:not(.muted) { color: var(--prose-gray); font-size: 1.05rem; line-height: 1.55 }
button.large { min-height: 3rem; font-size: 1.05rem }

.welcome { align-self: center; gap: 1.1rem }
.welcome h2 { font-size: clamp(1.9rem, 4vw, 2.6rem) }
.welcome .row button { flex: auto }

.practice { display: flex; align-items: center; gap: 0.6rem; font-size: 0.8rem; line-height: 1.25 }
.practice .badge { flex: none }

.giving-up { display: flex; align-items: center; gap: 0.5rem; color: var(--warning-red); font-size: 0.875rem; line-height: 1.25 }
.giving-up svg { flex: none }
.giving-up button { font: inherit; text-decoration: underline }

.unsaved { margin-block: -0.4rem; color: var(--warning-red); font-size: 0.8rem }

/* The question and the verdict take the same room, so that nothing below them jumps. */
.turn { display: flex; flex-direction: column; gap: 0.9rem; min-height: 20.5rem }
.turn > :last-child { margin-top: auto }
.turn h2, .verdict h2 { font-size: 1.7rem }

.calls { display: grid; grid-template-columns: 1fr 1fr; gap: 0.75rem }

.calls button {
  flex-direction: column;
  gap: 0.4rem;
  height: auto;
  padding-block: 1.1rem;
  border: 1px solid color-mix(in srgb, currentColor 50%, transparent);
  background: color-mix(in srgb, currentColor 10%, transparent);
  font-size: 1.1rem;
  transition: background 0.15s, opacity 0.3s;
}

.calls button:enabled:hover { background: color-mix(in srgb, currentColor 22%, transparent) }
.calls svg { width: 1.75rem; height: 1.75rem; fill: currentColor }

.verdict { display: grid; gap: 0.7rem }
.verdict h2 { color: var(--outcome) }

.facts { display: grid; grid-template-columns: 1fr 1fr; gap: 0.75rem; margin: 0.3rem 0 0 }
.facts > div { display: block }
.facts dt { color: var(--muted-foreground); font-size: 0.8rem }
.facts dd { margin: 0; font-size: 1.45rem; font-weight: 600; font-variant-numeric: tabular-nums }
.facts dd.muted { font-size: 0.85rem; font-weight: 400 }

.facts dd small { color: var(--muted-foreground); font-size: 0.9rem; font-weight: 400 }

.tally { display: grid; gap: 0.9rem }
.tally .facts { margin: 0 }

.chart { display: grid; gap: 0.4rem; margin: 0 }
.chart figcaption { margin: 0; color: var(--muted-foreground); font-size: 0.8rem }
.chart svg { width: 100%; height: auto; overflow: visible }
.chart text { fill: var(--muted-foreground); font-size: 10px }
.chart .level { text-anchor: end; dominant-baseline: central }
.chart .tick { text-anchor: middle }
.chart .rule { stroke: #ffffff14 }
.chart polyline { fill: none; stroke-width: 1.5; stroke-linejoin: round }
.trail polyline { stroke: #ffffff40 }

/* Each group in a chart is drawn in the color of whoever it's about. */
.ideal { --outcome: #cbd5e1 }
.player { --outcome: #6fdca4 }
.one-game { --outcome: #7cc8f0 }
.ideal, .player, .one-game { --inside: var(--outcome); color: var(--outcome) }
.chart g :is(polygon, rect) { fill: currentColor; fill-opacity: 0.14 }
.chart g circle { fill: currentColor }
.chart g line { stroke: currentColor }
.chart g text { fill: currentColor; font-weight: 600; dominant-baseline: central }

/* A call that was true is a solid dot and any other is a ring, so color isn't the only sign. */
.dot { fill: var(--inside, var(--surface)); stroke: var(--outcome); stroke-width: 1.6 }
.outcome-right, .outcome-lucky { --inside: var(--outcome) }

.legend { display: flex; flex-wrap: wrap; gap: 0.2rem 0.9rem; min-height: 1.2rem; margin: 0; padding: 0; list-style: none }
.legend li { display: flex; align-items: center; gap: 0.35rem; margin: 0; color: var(--muted-foreground); font-size: 0.8rem }

.legend li::before {
  content: "";
  width: 0.6rem;
  height: 0.6rem;
  border: 2px solid var(--outcome);
  border-radius: 50%;
  background: var(--inside, none);
}

/* The level. */
.page .standing { display: grid; grid-template-columns: 1fr auto; gap: 0 0.75rem; align-items: center; padding-block: 1rem }
.standing > p { grid-column: 1 / -1 }
.standing h3 { color: var(--muted-foreground); font-size: 0.75rem; font-weight: 400; letter-spacing: 0.08em; text-transform: uppercase }
.standing .figure { font-family: var(--font-heading); font-size: 2.3rem; line-height: 1.2 }
.standing .spread { margin-top: 0.25rem; color: var(--prose-gray) }
.standing .best { margin-top: 0.4rem; font-size: 0.8rem }

/* The results. */
.results { display: grid; grid-template-columns: repeat(2, minmax(0, 1fr)); gap: 1.5rem 2rem }

.finding { align-self: center; gap: 1.1rem }
.finding h2 { font-size: clamp(1.9rem, 4vw, 2.9rem); outline: none }
.finding h2 strong { font-weight: inherit; white-space: nowrap }
.finding .facts { max-width: 23rem }
.finding button.large { padding-inline: 1.5rem }

/* Where the results have two columns, the level is a strip across both. */
@media (width > 56rem) {
  .results > .standing { grid-area: 2 / 1 / auto / -1; grid-template-columns: auto 1fr auto; column-gap: 2.5rem }
  .results > .standing > :not(p) { grid-row: 1 / 3 }
  .results > .standing > p { grid-column: 2; margin-top: 0.3rem }
  .results > .standing > button { grid-column: 3 }
  .results > .standing > p:only-of-type { grid-row: 1 / 3; margin: 0 }
}

.curves polyline { stroke: currentColor; stroke-width: 2 }
.curves g line { stroke-dasharray: 2 3 }
.curves g text { text-anchor: middle }

.results .card { min-width: 0 }

/* The record. */
.record { align-items: start }
.record .finding { align-self: start; gap: 0.9rem }
.comparison strong { color: var(--foreground); font-weight: 600 }
.record .panel { grid-template-columns: minmax(0, 1fr) }
.record .erase { justify-self: end; color: var(--muted-foreground) }
.not-erased { color: var(--warning-red); text-align: end }
.record .empty { display: grid; place-content: center; min-height: 8.6rem; color: var(--muted-foreground); text-align: center }

.trend .player line { stroke-width: 2 }
.trend .ideal line { stroke-dasharray: 4 3 }
.trend .one-game line { stroke-opacity: 0.5; stroke-linecap: round }
.trend li:not(.one-game)::before { width: 1rem; height: 0; border-width: 2px 0 0; border-radius: 0; background: none }
.trend li.ideal::before { border-style: dashed }

/* The list of clips, and the list of games. */
.results .listing { container: list / inline-size; padding: 0.5rem 0.75rem }
.results .history { max-height: 19.6rem; margin: 0; padding-inline-end: 0 }
.result { color: var(--outcome) }
.record .games { max-height: min(37.5rem, 80dvh); margin: 0 }
.games table { width: 100%; min-width: 0; table-layout: fixed }
.games th { white-space: normal }
.games th:nth-child(1) { width: 16% }
.games th:nth-child(2) { width: 30% }
.games th:nth-child(3) { width: 11% }
.games th:nth-child(4) { width: 20% }
.games th:nth-child(5) { width: 23% }
.games .row-link { color: var(--primary); font-size: inherit; text-decoration: underline; text-underline-offset: 0.2em }

/* Where the columns' own widths won't fit, they share what there is, and a heading's arrow goes under it. */
@container list (width < 566px) {
  .results :is(.history, .games) { margin-inline: -0.5rem; padding-inline: 0 }
  .listing table { width: 100%; min-width: 0; font-size: min(4.1cqi, 0.875rem) }
  .listing :is(th, td) { padding-inline: 0.3em; font-size: inherit }
  .history th { width: 21% }
  .history th:nth-child(-n + 3) { width: 11% }
  .history th:nth-child(4) { width: 25% }
  .history th button { flex-direction: column; align-items: start; gap: 0; height: auto; margin: 0; padding: 0; font-size: inherit }
  .history th.numeric button { align-items: end }
  .history td:first-child { padding-inline: 0 }
  .history td button { width: 100%; min-width: 0 }
}

/* The clip is as large as the window's height allows. */
dialog.rewatch { width: min(100vw - 1rem, (100dvh - 16rem) * 1.6 + 2rem, 60rem); min-width: 20rem; max-width: none; padding: 1rem }
dialog header { display: flex; align-items: center; justify-content: space-between; margin-bottom: 0.75rem }
dialog h2 { font-size: 1.5rem }
dialog.confirm h2 { margin-bottom: 0.6rem }

/* How it works. */
dialog.help { width: min(100vw - 1rem, 40rem); max-width: none }
.help p { margin-block: 0.75rem; color: var(--prose-gray); line-height: 1.55 }

.examples { display: grid; grid-template-columns: repeat(3, 1fr); gap: 0.75rem }
.examples figure { margin: 0 }
.examples figcaption { font-size: 0.8rem }
.examples svg { width: 100%; border-radius: 10px; background: #12394b }
.examples circle { fill: #9c7356 }
.examples .hopper { fill: #f0d9a0 }
.examples .ghost-grain { fill: none; stroke: #f0d9a0; stroke-dasharray: 2 2 }
.examples path { fill: none; stroke: currentColor; stroke-width: 2; stroke-linecap: round }
.examples .current { stroke: #aaebf566 }
.examples text { fill: currentColor; font-size: 16px; font-weight: 600; text-anchor: middle }

@media (hover: none) and (pointer: coarse) {
  .calls kbd, .help .shortcuts { display: none }
}

@media (max-width: 56rem) {
  .page { gap: 0.6rem; padding-top: 0.6rem }
  .layout, .results { grid-template-columns: minmax(0, 1fr); gap: 0.75rem }
  .turn { min-height: 0 }
  .turn h2, .verdict h2 { font-size: 1.45rem }
  .curves text, .trend text { font-size: 13px }

  /* The warning takes the question's place, so that the calls stay on the screen. */
  .turn:has(.giving-up) h2 { position: absolute; clip-path: inset(50%); pointer-events: none }
}

/* A phone on its side has room for two columns, but not for one above the other. */
@media (max-width: 56rem) and (orientation: landscape) {
  .layout { grid-template-columns: minmax(0, 1fr) 19rem }
}

/* An upright phone has to show a review's picture, the verdict's headline and the way on together.
   So the button is beside the headline, and all that can wait for a scroll is below them. */
@media (max-width: 56rem) and (orientation: portrait) {
  .layout .stage figcaption { padding-bottom: 0.6rem; font-size: 0.8rem; line-height: 1.3 }
  .panel:has(.verdict) > :not(.turn) { order: 1 }
  .page .turn:has(.verdict) { display: grid; grid-template: auto auto auto / 1fr 7.25rem; gap: 0.6rem; padding-top: 0.75rem }
  .verdict { grid-area: 1 / 1 / -1 / -1; grid-template: subgrid / subgrid; gap: inherit }
  .verdict h2 { align-self: center; font-size: clamp(1.15rem, 5.6vw, 1.45rem) }
  .verdict > :not(h2) { grid-column: 1 / -1 }
  .turn > .verdict + button { grid-area: 1 / 2; margin-block: auto; padding-inline: 0.5rem; line-height: 1.1; white-space: normal }
}
