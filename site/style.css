@import "stet/look";

@palette { color: #0d7d78; gray: cool }

:root {
  --radius: 10px;
  --rising: light-dark(#d4570b, #ff9a52);
  --falling: light-dark(#1668d6, #62b0ff);
  --hunting: light-dark(#c81e68, #ff6ea8);
  --calm: light-dark(#0d7d78, #45d6c5);
  --heat: light-dark(#7a4fd1, #b79bff);
  --grid: color-mix(in srgb, var(--foreground) 9%, transparent);
  --well: color-mix(in srgb, var(--foreground) 3%, var(--card));
}

@media screen {
  html, body { background: light-dark(#eef2f4, #0b1115) }
}

main {
  display: grid;
  grid-template-columns: minmax(0, 1fr) 26rem;
  gap: 1rem;
  max-width: 84rem;
  margin-inline: auto;
  padding: 1rem 1.5rem 3rem;
}

main > .full { grid-column: 1 / -1 }

h1, h2, p { margin-block: 0 }
h1 { font-size: 1.5rem; letter-spacing: -0.02em }
h2 { font-size: 1.05rem }

/* A heading with its controls at the far end. */
.bar {
  display: flex;
  flex-wrap: wrap;
  gap: 0.5rem 1rem;
  align-items: center;
  justify-content: space-between;
}

.bar hgroup { flex: 1 1 20rem }

.panel {
  display: flex;
  flex-direction: column;
  gap: 0.85rem;
  min-width: 0;
  padding: 1rem 1.25rem;
  border: 1px solid var(--border);
  border-radius: 14px;
  background: var(--card);
}

.hint { color: var(--muted-foreground); font-size: 0.8rem }

label.inline { display: flex; gap: 0.4rem; align-items: center; white-space: nowrap }
label.inline:has(+ label.inline) { margin-right: 0.4rem }
label.inline input { width: 4.1rem; min-width: 0; padding-inline: 0.5rem }

.swatch { display: inline-block; width: 1.1rem; border-top: 3px solid var(--tone) }
.swatch.falling { border-top-style: dashed }

.heat { --tone: var(--heat) }
.speed { --tone: var(--calm) }
.rising { --tone: var(--rising) }
.falling { --tone: var(--falling) }

/* A plot's drawing is in the data's own units and is stretched to fit. Its words and handles are
   HTML on top, so that they keep their size on a phone. */
.plot {
  position: relative;
  background: var(--well);
  color: var(--muted-foreground);
  font-size: 0.72rem;
  user-select: none;
}

.plot > svg { position: absolute; inset: 0; width: 100%; height: 100%; overflow: visible }
.plot > svg * { vector-effect: non-scaling-stroke }
.plot > span { position: absolute; white-space: nowrap; pointer-events: none }
.plot > .x-label { top: calc(100% + 0.3rem); translate: -50% 0 }
.plot > .y-label { right: calc(100% + 0.45rem); translate: 0 50% }
.playhead { stroke: var(--foreground); stroke-width: 1.5 }
.grid-line { stroke: var(--grid) }
.loud-line { stroke: var(--muted-foreground); stroke-dasharray: 4 4 }

.printed :is(div, table, tr, th, td) { background: none }
.printed :is(th, td) { white-space: normal }
.printed td { font-size: 1rem; font-weight: 600 }
.printed td:is(:nth-child(2), :nth-child(3)) { color: var(--rising) }
.printed td:is(:nth-child(4), :nth-child(5)) { color: var(--falling) }

/* The notice of refused text comes as a button goes down, and mustn't catch the click. The rest of
   what keeps a click on its control is in presses.stet. */
main:active ~ #notices, main:active ~ #notices * { pointer-events: none }

@media (max-width: 62rem) {
  main { grid-template-columns: minmax(0, 1fr); padding-inline: 0.6rem }
  .panel { padding-inline: 0.85rem }
}

@media print {
  main { display: block }
  main > :not(.printed), .printed button { display: none }
}
