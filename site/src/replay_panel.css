.player { display: grid; grid-template-columns: 15.5rem minmax(0, 1fr); gap: 1rem 1.75rem; margin-bottom: 0.4rem }
.stack { --gap: 0.6rem }
.readout { display: flex; gap: 1rem; align-items: center; font-variant-numeric: tabular-nums }
.reading { color: var(--tone); font-size: 1.75rem; font-weight: 650; line-height: 1.2 }
.controls { display: flex; flex-wrap: wrap; gap: 0.5rem }
.controls button { flex: 1 }
.segmented { display: flex; width: 100% }

@media (max-width: 44rem) {
  .player { grid-template-columns: minmax(0, 1fr) }
}
