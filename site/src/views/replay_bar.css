.replay {
  position: absolute;
  inset: auto 0.75rem 0.75rem;
  display: grid;
  grid-template:
    "time slider slider" 3.25rem
    "buttons buttons controls" 2.75rem
    / auto minmax(0, 1fr) auto;
  gap: 0.5rem 0.75rem;
  max-width: 46rem;
  margin-inline: auto;
  user-select: none;
  -webkit-user-select: none;
}

p { display: grid; grid-area: time; align-content: center; min-width: 3.5em; margin: 0; line-height: 1.2 }
strong { color: var(--gold) }
[role="timer"] { font-variant-numeric: tabular-nums }

.slider { grid-area: slider }

.buttons { display: flex; grid-area: buttons; gap: 0.5rem }

.buttons :global(button) {
  flex: 0 1 3rem;
  min-width: 0;
  height: 100%;
  min-height: 0;
  padding: 0;
  font-size: 0.85rem;
  touch-action: manipulation;
}

.buttons :global(.ghost) { border: 1px solid var(--glass-edge); color: var(--foam) }
.buttons button.primary { flex: none; padding-inline: 0.75rem }
.buttons :global(button[aria-pressed="true"]) { background: var(--foam); color: var(--abyss) }

.controls { display: flex; grid-area: controls; align-items: center; gap: 0.3rem }
.lamp { display: flex; align-items: center; gap: 0.3em; padding: 0.3rem 0.5rem; border-radius: 1rem; color: var(--mist); white-space: nowrap }
.held { background: var(--lungs); color: var(--abyss) }

/* Under a hatch she's in the middle of the screen, or to the right of it. */
.hatch { position: absolute; bottom: calc(100% + 0.4rem); left: 0; padding: 0 0.5rem 0.25rem; font-size: 0.8rem }
.hatch :global(label) { flex-direction: column; gap: 0; font-size: inherit }
.hatch :global(progress) { flex: none; width: 5rem; margin-block: 0.25rem }

@media (max-width: 32rem) and (height > 35rem) {
  .replay {
    inset: auto 0.5rem 0.5rem;
    grid-template: "time controls" auto "slider slider" 3rem "buttons buttons" 2.75rem / minmax(0, 1fr) auto;
    column-gap: 0.4rem;
    padding-inline: 0.5rem;
    font-size: 0.85rem;
  }

  p { display: flex; align-items: center; gap: 0.5rem }
  .buttons :global(button) { flex-grow: 1 }
  .lamp { padding: 0.2rem 0.3rem }
}

/* On the hold's seabed, she's nearly three quarters of the way down a short screen. */
@media (max-height: 35rem) {
  .replay { bottom: 0.15rem; grid-template-rows: 2rem 2.25rem; row-gap: 0.3rem; padding-block: 0.2rem; font-size: 0.8rem }
}

@media (max-width: 32rem) and (max-height: 35rem) {
  .replay { inset-inline: 0.15rem; column-gap: 0.3rem; padding-inline: 0.25rem }
  .buttons { gap: 0.3rem }
  .buttons button.primary { padding-inline: 0.25rem }
  .lamp { padding: 0.1rem }
  .lamp span { display: none }
}
