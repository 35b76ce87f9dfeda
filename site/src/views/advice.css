.advice {
  position: absolute;
  inset: auto 0 4rem;
  width: fit-content;
  max-width: calc(100% - 2rem);
  margin-inline: auto;
  text-align: center;
  pointer-events: none;
}

p { margin: 0 }
label { display: flex; align-items: center; gap: 0.75rem; margin-top: 0.25rem }
progress { flex: 1 }
span { color: var(--gold); font-variant-numeric: tabular-nums }

/* These two add next to nothing to the panel's height, so that it still doesn't hide her. */
.practice {
  position: absolute;
  top: -0.65rem;
  left: 0.6rem;
  padding-inline: 0.5rem;
  border-radius: 1rem;
  background: var(--gold);
  color: var(--abyss);
  font-size: 0.75rem;
  line-height: 1.4;
}

.advice:has(b) { padding-right: 2.75rem }
b { position: absolute; top: 50%; right: 0.9rem; translate: 0 -45%; color: var(--gold); font-size: 2rem; line-height: 1 }

@media (pointer: coarse) {
  .advice { bottom: 6.25rem }
}

/* A phone on its side has room only between the pads, if any words fit there. */
@media (pointer: coarse) and (orientation: landscape) and (min-width: 30rem) {
  .advice { bottom: 1rem; max-width: calc(100% - 23rem); font-size: 0.8rem }
  .practice { top: auto; bottom: -0.65rem }
}
