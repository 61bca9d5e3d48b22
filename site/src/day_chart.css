.day { display: grid; gap: 0.5rem; margin-left: 2.4rem }
.lanes { position: relative; display: grid; gap: 1.1rem }
.plot { height: 5rem }
.title { top: 0.15rem; left: 0.5rem }

polygon { fill: var(--tone); fill-opacity: 0.5; stroke: var(--tone); stroke-width: 1.25 }
#day-reversals { fill: var(--hunting); opacity: 0.17 }

input { position: absolute; inset: 0; width: 100%; height: 100%; margin: 0; padding: 0; opacity: 0; appearance: none; cursor: ew-resize }
input::-webkit-slider-thumb { width: 1px; height: 11rem; border: 0; appearance: none }
input::-moz-range-thumb { width: 1px; height: 11rem; border: 0 }

.marker { position: absolute; inset-block: -0.25rem; width: 2px; margin-left: -1px; background: var(--foreground); pointer-events: none }
input:focus-visible + .marker { outline: 3px solid var(--calm) }

.hours { display: grid; grid-template-columns: repeat(24, minmax(0, 1fr)); gap: 2px }

.hours button {
  display: grid;
  gap: 0.1rem;
  place-items: center;
  justify-content: center;
  min-width: 0;
  padding: 0.35rem 0 0.2rem;
  border-radius: 6px;
  background: color-mix(in srgb, var(--foreground) var(--shade), var(--card));
  font-size: 0.75rem;
}

.hours button:hover { box-shadow: inset 0 0 0 2px var(--calm) }
.idle { --shade: 4%; color: var(--muted-foreground) }
.office { --shade: 20% }
.gaming { --shade: 80%; color: var(--card) }

@media (max-width: 44rem) {
  .hours { grid-template-columns: repeat(8, minmax(0, 1fr)); margin: 0.4rem 0 0 -2.4rem }
}
