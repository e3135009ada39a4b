@import "stet/look";

@palette { color: #f5a623; gray: warm }

:root {
  --font-sans: "Trebuchet MS", "Liberation Sans", sans-serif;
  --font-heading: Rockwell, Georgia, "DejaVu Serif", serif;
  --radius: 8px;
  --night: #17110f;
  --panel: #241b18;
  --raised: #362a25;
  --cream: #fff3dc;
  --faint: #bfae9c;
  --gold: #ffc857;
  --good: #8fdc8a;
  --bad: #ff8f7a;
}

body { background: var(--night); color: var(--cream) }
h1, h2, h3, p, dl, dd, figure { margin: 0 }

.game {
  display: grid;
  grid-template: auto minmax(0, 1fr) / minmax(0, 1fr);
  gap: 10px;
  max-width: 1720px;
  /* The scene scales by its height, so a tall window mustn't push the street out of sight. */
  height: clamp(600px, 100dvh, 62vw);
  max-height: 1040px;
  margin: 0 auto;
  padding: 10px 14px 14px;
  font-variant-numeric: tabular-nums;
}

.top-bar { display: flex; flex-wrap: wrap; align-items: center; gap: 2px 14px }
.top-bar h1 { color: var(--gold); font-size: 1.45rem; font-weight: 700 }
.day { margin-right: auto; color: var(--faint) }
.cash small { color: var(--faint) }
.cash b { color: var(--good); font-size: 1.35rem }

main {
  display: grid;
  grid-template: "stage panel" minmax(0, 1fr) "forecast panel" auto / minmax(0, 1fr) 350px;
  gap: 10px;
}

.stage { grid-area: stage; width: 100%; height: 100%; border-radius: 12px; touch-action: none }

@media (max-width: 960px) {
  .game { height: auto; max-height: none; padding: 8px }
  main { grid-template: "stage" "panel" "forecast" / minmax(0, 1fr) }
  .stage { height: auto; max-height: 75dvh; aspect-ratio: 4 / 3 }
}
