.advice {
  position: absolute;
  inset: auto 0 4rem;
  width: fit-content;
  max-width: calc(100% - 2rem);
  margin-inline: auto;
  text-align: center;
  pointer-events: none;
}

p { margin: 0 }
label { display: flex; align-items: center; gap: 0.75rem; margin-top: 0.25rem }
progress { flex: 1 }
span { color: var(--gold); font-variant-numeric: tabular-nums }

@media (pointer: coarse) {
  .advice { bottom: 6.25rem }
}

/* A phone on its side has room only between the pads, if any words fit there. */
@media (pointer: coarse) and (orientation: landscape) and (min-width: 30rem) {
  .advice { bottom: 1rem; max-width: calc(100% - 23rem); font-size: 0.8rem }
}
