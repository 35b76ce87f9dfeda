.menu {
  position: absolute;
  inset: 0 auto 0 0;
  display: grid;
  align-content: safe center;
  gap: 1rem;
  width: min(34rem, 100%);
  padding: 1.5rem 8rem 1.5rem 3rem;
  overflow-y: auto;
  background: linear-gradient(to right, rgb(4 22 36 / 0.92), rgb(4 22 36 / 0.78) 72%, transparent);
}

h1 { margin: 0; font-size: 3.6rem; font-weight: 400; line-height: 1 }
em { display: block; color: var(--lungs) }
p { margin: 0 }
small, .blurb, .depth { color: var(--mist) }
.blurb { min-height: 2lh }
.primary { height: 3rem; font-size: 1.1rem }
.stars { color: var(--gold); letter-spacing: 0.1em }

.sites { display: grid; gap: 0.375rem }

.sites button {
  display: grid;
  grid-template-columns: 3rem 1fr auto;
  align-items: center;
  padding: 0.65rem 0.9rem;
  border: 1px solid var(--glass-edge);
  border-radius: var(--radius);
  text-align: start;
}

.sites button:hover { background: rgb(255 255 255 / 0.07) }
.sites button[aria-pressed="true"] { border-color: var(--lungs); background: rgb(110 235 255 / 0.14) }

@media (max-height: 30rem) {
  .menu { gap: 0.4rem; padding: 0.5rem 6rem 0.5rem 1.25rem; font-size: 0.85rem }
  h1 { font-size: 1.8rem }
  em { display: inline }
  .sites { gap: 0.2rem }
  .sites button { min-height: 0; padding-block: 0.35rem; font-size: inherit }
}

@media (max-width: 40rem) {
  .menu {
    inset: auto 0 0;
    gap: 0.6rem;
    width: 100%;
    max-height: 100%;
    padding: 2.5rem 1.25rem 1rem;
    background: linear-gradient(transparent, var(--abyss) 4.5rem);
  }

  h1 { font-size: 2.2rem }
  em { display: inline }
}
