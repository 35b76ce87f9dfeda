.logbook {
  display: grid;
  grid-template-columns: minmax(0, 1fr);
  grid-auto-rows: max-content;
  gap: 1rem;
  width: min(48rem, 100% - 1rem);
  max-width: none;
  max-height: calc(100% - 1rem);
  padding: 1.25rem clamp(0.9rem, 3vw, 1.75rem) 0;
  border: 1px solid var(--glass-edge);
  background: var(--abyss);
  color: var(--foam);
}

.logbook > :global(*), p { margin: 0 }
p { color: var(--mist) }
strong { color: var(--gold) }
h2 { margin: 0; font: 2rem / 1.2 var(--font-heading); outline: none }
.summary { display: grid; grid-template-columns: repeat(5, 1fr); gap: 0 0.5rem }
.units { margin-bottom: 0.25rem; font-size: 0.8rem }

.last-chance {
  flex-wrap: wrap;
  gap: 0 0.6rem;
  justify-self: start;
  height: auto;
  min-height: 2.5rem;
  padding: 0.2rem 0.6rem;
  border: 1px solid var(--violet);
  color: var(--violet);
}

footer[inert] button, .last-chance[inert] { opacity: 0.4 }

footer {
  position: sticky;
  bottom: 0;
  display: flex;
  justify-content: end;
  gap: 0.5rem;
  padding: 0.75rem 0 1rem;
  border-top: 1px solid var(--glass-edge);
  background: var(--abyss);
}

/* It's set into the line above the buttons, so nothing moves when it comes or goes. */
.more {
  position: absolute;
  top: 0;
  left: 50%;
  translate: -50% -50%;
  display: flex;
  align-items: center;
  gap: 0.25rem;
  padding-inline: 0.6rem;
  border-radius: 1rem;
  background: var(--abyss);
  color: var(--gold);
  font-size: 0.8rem;
  line-height: 1.3;
  pointer-events: none;
}

footer:has(.more)::before {
  content: "";
  position: absolute;
  inset: auto 0 calc(100% + 1px);
  height: 1.5rem;
  background: linear-gradient(transparent, var(--abyss) 85%);
  pointer-events: none;
}

/* On a phone the buttons share their row equally, and a label takes two lines if it has to. */
@media (max-width: 30rem) {
  footer button {
    flex: 1;
    min-width: 0;
    height: auto;
    min-height: 2.75rem;
    padding: 0.2rem 0.4rem;
    line-height: 1.15;
    white-space: normal;
  }
}

/* This leaves the air's note in view on the smallest phone, however much is said above it. */
@media (max-width: 24rem) {
  .logbook { gap: 0.5rem; padding-top: 0.75rem }
  hgroup p, button { font-size: 0.8rem }
}

/* Small type keeps the table's columns narrow. */
.logbook :global(:is(table, th button)) { font-size: 0.8rem }
.logbook :global(:is(td, th)) { padding-inline: 0.25rem }
