.close-up { display: flex; flex-direction: column; min-width: 0 }
.row { gap: 0.2rem 1rem }
h2 { margin-right: auto; color: var(--foreground) }
.swatch { margin-right: 0.35rem; vertical-align: middle }
.plot { flex: 1; min-height: 8.5rem; margin: 0.75rem 2.4rem 1.3rem 2.8rem }
.y-label { color: var(--tone) }
.plot > .y-label.speed { right: auto; left: calc(100% + 0.45rem) }
polyline { fill: none; stroke: var(--tone); stroke-width: 1.5; stroke-linejoin: round }
polyline.speed { stroke-width: 2.5 }
.factory { --tone: color-mix(in srgb, var(--foreground) 25%, transparent) }
