svg { flex: none; width: 7rem }
rect { fill: light-dark(#26343c, #33444e) }
path { fill: #45d6c5 }
.hole { fill: var(--card) }
.opening { fill: #101a1f }
.hub { fill: #26343c; stroke: #45d6c5; stroke-width: 1.5 }
