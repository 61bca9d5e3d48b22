.plot { flex: 1; min-height: 19rem; margin: 0.5rem 0.75rem 1.3rem 2.4rem }

.curve { fill: none; stroke: var(--tone); stroke-width: 3; stroke-linejoin: round }
.curve.falling { stroke-width: 2.5; stroke-dasharray: 8 4 }
.gap { fill: var(--falling); opacity: 0.13 }
.trail, .now { fill: none; stroke: var(--calm); stroke-linecap: round; stroke-linejoin: round }
.trail { stroke-width: 5; opacity: 0.35 }
.now { stroke-width: 9 }
.now-label { color: var(--calm); font-weight: 600; translate: calc(-100% - 5px) -3px }
.loud-label { left: 0.5rem }

.ceiling { position: absolute; inset-block: 0; border-left: 1px dashed; color: var(--heat); font-weight: 600 }
.ceiling span { position: absolute; top: 52%; white-space: nowrap; writing-mode: vertical-rl }

.stall {
  position: absolute;
  inset: auto 0 0;
  display: flex;
  align-items: center;
  justify-content: end;
  background: repeating-linear-gradient(135deg, var(--grid) 0 2px, transparent 2px 8px);
}

.stall span { margin-right: 0.5rem; padding-inline: 0.3rem; border-radius: 4px; background: var(--well) }

.band {
  position: absolute;
  inset-block: 0;
  container-type: inline-size;
  padding-top: 0.4rem;
  border-top: 3px solid var(--hunting);
  background: linear-gradient(
    color-mix(in srgb, var(--hunting) 20%, transparent),
    color-mix(in srgb, var(--hunting) 5%, transparent)
  );
  color: var(--hunting);
  font-weight: 600;
  text-align: center;
}

/* A label wraps to fit its band, unless there's no room for even one number. */
.band span { display: inline-block; margin-inline: 0.2rem }

@container (max-width: 1.7rem) {
  .band span { display: none }
}
