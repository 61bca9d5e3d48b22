/* A falling point is a ring, larger than a rising point's dot, so that both can be seen and
   grabbed when they're in the same place. */
.knob {
  position: absolute;
  z-index: 2;
  width: var(--reach);
  height: var(--reach);
  min-width: 0;
  min-height: 0;
  padding: 0;
  border: 0;
  border-radius: 50%;
  background: none;
  translate: -50% 50%;
  cursor: grab;
  touch-action: none;
}

.knobs:active, .knobs:active .knob { cursor: grabbing }
.knob.rising { --reach: 18px; --mark: 13px; --center: var(--tone); z-index: 3 }
.knob.falling { --reach: 34px; --mark: 21px; --center: var(--card) }

.knob::before {
  content: "";
  position: absolute;
  inset: calc(50% - var(--mark) / 2);
  border: 3px solid var(--tone);
  border-radius: 50%;
  background: var(--center);
}

.knobs:hover .aimed::before, .knob.selected::before {
  box-shadow: 0 0 0 5px color-mix(in srgb, var(--tone) 28%, transparent);
}

.knobs:is(:hover, :active) .aimed::after, .knob:focus-visible::after {
  content: attr(data-place);
  position: absolute;
  right: calc(50% + 8px);
  bottom: calc(50% + 14px);
  padding: 0.1rem 0.4rem;
  border-radius: 6px;
  background: var(--foreground);
  color: var(--card);
  font-size: 0.78rem;
  font-weight: 600;
  white-space: nowrap;
  pointer-events: none;
}

/* A finger can't tell two close points apart, so it gets the one on the selected curve. */
@media (pointer: coarse) {
  .knob.rising, .knob.falling { --reach: 40px }
  .knob.falling { --center: transparent }
  .knob.in-front { z-index: 4 }
}
