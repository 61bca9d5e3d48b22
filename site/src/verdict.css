h2 { display: flex; gap: 0.5rem; align-items: center; font-size: 1.35rem }
h2.overheats, h2.above_ceiling { color: var(--destructive) }
h2.hunts, h2.restarts { color: var(--hunting) }
h2.calm { color: var(--calm) }

dl { display: grid; grid-template-columns: 1fr 1fr; gap: 0.5rem; margin: 0 }
dl > div { display: block; padding: 0.5rem 0.75rem; border-radius: var(--radius); background: var(--well) }
dt { color: var(--muted-foreground); font-size: 0.8rem }
dd { margin: 0 }
.figure { font-size: 1.35rem; font-weight: 650; line-height: 1.25; font-variant-numeric: tabular-nums }

ul { display: grid; gap: 0.6rem; margin: 0; padding: 0; list-style: none }

li {
  display: flex;
  gap: 0.5rem;
  align-items: center;
  justify-content: space-between;
  margin: 0;
  padding-left: 0.75rem;
  border-left: 3px solid var(--hunting);
}

li strong { margin-right: 0.3rem; color: var(--hunting) }
li small { display: block; color: var(--muted-foreground) }

/* The report changes during a drag. If that set the row's height, the chart beside it would
   stretch under the pointer. */
@media screen and (width > 62rem) {
  .verdict { contain: size; min-height: 40rem; overflow-y: auto }
}

.primary { flex: none; margin-top: auto }
