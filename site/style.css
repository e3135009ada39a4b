@import "stet/look";

@palette { color: #f5a623; gray: warm }

:root {
  --font-sans: "Trebuchet MS", "Liberation Sans", sans-serif;
  --font-heading: Rockwell, Georgia, "DejaVu Serif", serif;
  --radius: 8px;
  --night: #17110f;
  --raised: #362a25;
  --cream: #fff3dc;
  --gold: #ffc857;
  --good: #8fdc8a;
  --bad: #ff8f7a;
  --alarm: #8c2113;
  /* These two have to match the ones in src/scene/chart.stet. */
  --panel: #241b18;
  --faint: #bfae9c;
}

body, .game { background: var(--night); color: var(--cream) }
h1, h2, h3, p, dl, dd, figure { margin: 0 }
h2 { font-size: 1.2rem; font-weight: 700 }

/* ---- Where the scene, the advice, the forecast and the panel go ---- */

.game {
  --page-gap: 10px;
  /* How far from the window's edge the notice and the warning stick. */
  --sticky-edge: 4px;
  display: flex;
  flex-direction: column;
  gap: var(--page-gap);
  max-width: 1720px;
  margin: 0 auto;
  font-variant-numeric: tabular-nums;
}

main { gap: var(--page-gap) }
.stage { width: 100%; border-radius: 12px; cursor: crosshair; touch-action: none }

/* Its height is fixed, so that no advice moves a control. */
.advice-strip { height: var(--advice-height) }

/* The warning never leaves the window, and taps go through it to whatever has scrolled under it. */
.urgent { position: sticky; top: var(--sticky-edge); bottom: var(--sticky-edge); z-index: 1; pointer-events: none }

/* The notice sticks to the top too. This clears it, even where its sentence takes three lines. */
.game:has(.refusal) .urgent { top: 5.5rem }

/* In a wide window, the panel is beside the rest, and the scene takes what height is left. */
@media (width > 960px) {
  .game {
    --padding-above: 10px;
    --padding-below: 14px;
    padding: var(--padding-above) 14px var(--padding-below);
  }

  main {
    --advice-height: 2.25rem;
    --advice-room: 0px;
    --forecast-padding: 10px;
    /* These two are measured, and not set. The forecast is its padding, its caption and its chart. */
    --top-bar-height: 32px;
    --forecast-height: 140px;
    --around-scene: calc(
      var(--padding-above) + var(--top-bar-height) + var(--page-gap)
      + var(--advice-room) + var(--page-gap) + var(--forecast-height) + var(--padding-below)
    );
    display: grid;
    grid-template-columns: minmax(0, 1fr) 350px;
    grid-template-rows: minmax(0, 1fr) auto;
    grid-template-areas: "stage panel" "forecast panel";
  }

  /* The advice's row stays for the report, so that the last sale doesn't resize the scene. */
  main.evening {
    --advice-room: calc(var(--page-gap) + var(--advice-height));
    grid-template-rows: minmax(0, 1fr) var(--advice-height) auto;
    grid-template-areas: "stage panel" "advice panel" "forecast panel";
  }

  /* In a low window the scene stops shrinking, and the page scrolls instead. */
  .stage { grid-area: stage; max-height: max(100dvh - var(--around-scene), min(380px, 75dvh)); aspect-ratio: 5 / 3 }

  /* It spans the scene's row too, so that a warning can ride up over the pavement in a low window. */
  .advice-strip { grid-area: stage / stage / advice / advice; align-self: end }

  .forecast { grid-area: forecast; padding: var(--forecast-padding) 14px }

  /* The report has no strip, so the forecast fills that room, with half above it and half below. */
  .evening:not(.serving) .forecast {
    grid-row-start: advice;
    padding-block: calc(var(--forecast-padding) + var(--advice-room) / 2);
  }

  /* The panel is as tall as the scene and the forecast, and scrolls if it needs more. */
  .panel { grid-area: panel; contain: size }
}

/* In a narrow window, they're all in one column. */
@media (width <= 960px) {
  .game { padding: 8px }

  /* In a grid, the warning could stick only within its own rows. */
  main { --advice-height: 2.5rem; display: flex; flex-direction: column }

  .stage { max-height: 75dvh; aspect-ratio: 4 / 3 }
  .forecast { padding: 6px 8px }

  /* The forecast comes before the panel, except at night, when it would push Pause and the burners
     out of the cone's sight. */
  main:not(.serving) .panel { order: 1 }
}

/* ---- The notice and the top bar ---- */

/* It sticks, since a reload may leave the page scrolled. */
.refusal {
  position: sticky;
  top: var(--sticky-edge);
  z-index: 1;
  display: flex;
  align-items: center;
  justify-content: space-between;
  gap: 12px;
  padding: 6px 8px 6px 14px;
  border-radius: var(--radius);
  background: var(--alarm);
}

.refusal button { flex: none }

.top-bar { display: flex; flex-wrap: wrap; align-items: center; gap: 2px 14px }
.top-bar h1 { color: var(--gold); font-size: 1.45rem; font-weight: 700 }
.top-bar nav { display: flex; align-items: center; gap: 4px }
.day { margin-right: auto; color: var(--faint) }
/* It always has room for $99,999.99, so that no sale changes where the bar wraps. */
.cash { min-width: 15ch; font-size: 1.35rem; text-align: right; white-space: nowrap }
.cash small { color: var(--faint); font-size: 0.8rem }

@media (width <= 960px) {
  .cash { margin-right: auto; text-align: left }
}

@media (width <= 410px) {
  .cash { min-width: 9.5ch; line-height: 1.1 }
  .cash small { display: block }
}

/* ---- Advice, in the strip and in the report ---- */

.advice { padding: 8px 10px; border-radius: var(--radius); background: #22302c; font-size: 0.9rem }
.advice-strip .advice { display: grid; place-content: center; min-height: 100%; padding: 0 8px; font-size: min(0.9rem, 3.8vw); line-height: 1.15; text-align: center }
.urgent .advice { background: var(--alarm) }

/* ---- The forecast ---- */

.forecast { border-radius: 12px; background: var(--panel) }
.forecast figcaption { display: flex; flex-wrap: wrap; gap: 0 14px; margin: 0; font-size: 0.85rem }
.forecast b { margin-right: auto; color: var(--cream) }
.forecast canvas { display: block; width: 100%; height: 100px }

@media (width <= 960px) {
  .forecast figcaption { gap: 0 10px; font-size: 0.75rem }
  .forecast b { width: 100% }
  .forecast canvas { height: 70px }
}

/* ---- What the panels share ---- */

.panel {
  display: flex;
  flex-direction: column;
  gap: 9px;
  padding: 14px;
  border-radius: 12px;
  background: var(--panel);
  overflow-y: auto;
}

.panel > * { flex-shrink: 0 }

@media (width <= 350px) {
  .panel { padding-inline: 6px }
}

/* The panel's main button stays in sight when the rest has to scroll. */
.last {
  position: sticky;
  bottom: -14px;
  display: grid;
  gap: 6px;
  margin: auto 0 -14px;
  padding: 4px 0 14px;
  background: var(--panel);
  text-align: center;
}

.last .primary { min-height: 44px; font-size: 1.05rem; font-weight: 700 }

hgroup p, .hint { color: var(--faint); font-size: 0.85rem }
.good, .gained { color: var(--good) }
.bad, .lost { color: var(--bad) }

.buttons { display: flex; gap: 6px }
.buttons > * { flex: 1 }

.figures > div { display: flex; align-items: center; justify-content: space-between; gap: 12px; padding: 2px 0 }
.figures dt { color: var(--faint); font-weight: 400 }
.figures progress { display: block; width: 84px }
.figures dd { font-weight: 700 }
.figures .total { margin-top: 2px; border-top: 1px solid var(--raised); font-size: 1.1rem }
.figures .total dt { color: var(--cream); font-weight: 700 }

.swatch { display: inline-block; flex: none; width: 0.8em; height: 0.8em; border-radius: 3px }

/* What became of the meat, in the report. Every other swatch takes its color from the drawing that
   it explains (views/swatch.stet). */
.swatch-sold { background: #dc8a30 }
.swatch-dripped { background: #ffe9a8 }
.swatch-burnt { background: #e5432f }
.swatch-left_over { background: #8e969e }

.price { display: grid; grid-template-columns: 7.3em auto minmax(0, 1fr) auto; align-items: center; gap: 6px }
.price small { color: var(--faint) }
.price b { color: var(--gold); font-size: 1.3rem }
.price input { width: 100%; min-width: 0 }

.tally { display: flex; gap: 6px; text-align: center }
.tally > div { flex: 1; padding: 4px 0; border-radius: var(--radius); background: var(--raised) }
:is(.tally, .headline) dt { color: var(--faint); font-size: 0.75rem; font-weight: 400 }
:is(.tally, .headline) dd { font-size: 1.2rem; font-weight: 700; line-height: 1.2 }

/* These tables have to fit the panel, so they're denser than the books. */
.crowds { margin: 0; padding: 0; border: 0; background: none; font-size: 0.8rem }
.crowds table { width: 100%; min-width: 0; table-layout: auto; font-size: inherit }
.crowds tr { height: auto }
.crowds :is(th, td) { height: auto; padding: 2px; background: none }
.crowds th { color: var(--faint); font-size: 0.7rem; font-weight: 400; line-height: 1.15; vertical-align: bottom }
.crowds :is(th, th *) { white-space: normal }
/* "Served" and "Tipped" are the only headings that fill their columns, so they'd run together. */
.verdicts th:nth-child(3) { padding-left: 10px }
.stars { color: var(--gold) }
.star-change { margin-left: 5px; padding: 2px 4px; border-radius: 4px; background: var(--raised) }

@media (width <= 350px) {
  .crowds { font-size: 0.75rem }
  .crowds td:first-child { white-space: normal }
  .verdicts th { font-size: 0.65rem }
}

/* ---- The morning ---- */

[role="tablist"] { margin: -6px 0 0 }
[role="tabpanel"] { display: grid; gap: 9px; margin: 0; padding: 0 }

.stacking { display: flex; flex-wrap: wrap; align-items: center; justify-content: space-between }
.stacking label { gap: 6px }
.stacking p { width: 100% }

.meats { display: grid; gap: 4px }

.meat {
  display: grid;
  grid-template-columns: auto 4em 1fr auto;
  align-items: center;
  gap: 6px;
  padding: 6px 8px;
  border: 2px solid transparent;
  border-radius: var(--radius);
  background: var(--raised);
  text-align: left;
}

.meat small { color: var(--faint); font-size: 0.75rem }
.meat[aria-pressed="true"] { border-color: var(--gold) }

.shop { display: grid; gap: 6px; margin: 0; padding: 0 }

.shop li {
  display: grid;
  grid-template-columns: 1fr auto;
  align-items: center;
  gap: 2px 10px;
  padding: 8px 10px;
  border-radius: var(--radius);
  background: var(--raised);
}

.shop button { justify-self: end }
.shop p { grid-column: 1 / -1 }
.shop progress { width: 100% }

.victory { gap: 18px }
.victory h2 { margin-top: auto; color: var(--gold); font-family: var(--font-heading); font-size: 2rem; line-height: 1.15 }

/* ---- The night ---- */

.clock { display: flex; align-items: center; gap: 6px }
.clock h2 { min-width: 0; margin-right: auto; white-space: nowrap }
.clock .segmented { flex-wrap: nowrap }
.clock .segmented button { padding-inline: 8px }

@media (width <= 350px) {
  .clock h2 { font-size: 1.05rem }
}

.coupons { display: flex; align-items: center; justify-content: space-between; gap: 12px }
.coupons label { gap: 6px; padding-block: 5px }

.burners { display: grid; gap: 4px; font-size: 0.8rem }
.burners > div { display: flex; align-items: center; gap: 6px }
.burners > div:first-child { margin-bottom: 4px }
.burners > div > :first-child { width: 4em }
.burners span { color: var(--faint) }
.sides > span + span { flex: 1; line-height: 1; text-align: center }
.knob { display: flex; flex: 1; border-radius: var(--radius); background: var(--raised) }
.knob button { flex: 1; height: 31px; padding: 0; border-radius: var(--radius); font-size: 0.75rem; text-align: center }
.knob [aria-pressed="true"] { background: var(--flame); color: var(--night); font-weight: 700 }
.flame-off { --flame: #b4aaa4 }
.flame-low { --flame: #ffd98a }
.flame-medium { --flame: #ffa63d }
.flame-high { --flame: #ff6a45 }

.figures > .in-tray { display: inline-block; width: 33.3%; padding: 0 0 4px; font-size: 0.85rem; text-align: center }
.in-tray dt { font-size: 0.75rem }

/* ---- The report ---- */

/* The report has no height to spare on a laptop, so the coupons go beside its headline. */
.headline { display: flex; align-items: center; justify-content: space-between; gap: 6px }
.headline dl { flex: none; text-align: right }

.shares { display: flex; height: 14px; margin-top: 6px; border-radius: 7px; overflow: hidden }

/* ---- The books and How to play ---- */

dialog.reading { display: grid; gap: 14px; width: min(94vw, 640px); background: var(--panel) }
dialog.reading:has(.steps) { width: min(94vw, 820px) }
dialog.reading > * { min-width: 0; margin: 0 }

.steps { display: grid; gap: 8px; padding-left: 1.3em }
.steps b { color: var(--gold) }
dl.shortcuts { display: block; columns: 15em; column-gap: 32px; font-size: 0.85rem }
