.pads {
  position: absolute;
  inset: auto 1rem 1rem;
  display: flex;
  justify-content: center;
  gap: 0.5rem;
}

button {
  gap: 0.3em;
  min-width: 3rem;
  height: 2.5rem;
  border: 1px solid var(--glass-edge);
  background: var(--glass);
  color: var(--foam);
  touch-action: none;
  user-select: none;
  -webkit-user-select: none;
  transition: none;
}

button[aria-pressed="true"] { background: var(--lungs); color: var(--abyss) }

@media (pointer: coarse) {
  button { min-width: 4.25rem; height: 4.5rem }
  button:last-child { margin-inline-start: auto }
  span { display: none }
}
