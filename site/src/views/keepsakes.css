.keepsakes { display: flex; flex-wrap: wrap; align-items: center; gap: 0.75rem 2rem }
.prints { display: grid; flex: 0 1 24rem; grid-template-columns: repeat(3, minmax(0, 1fr)); gap: 0.6rem }

.print {
  padding: 5px 5px 2px;
  background: #f6f1e3;
  color: #33404a;
  font: italic 0.9rem / 1.5 var(--font-heading);
  text-align: center;
  rotate: -2deg;
}

.print:nth-child(2) { rotate: 2deg }
canvas { display: block; width: 100%; height: auto; background: radial-gradient(#4aa9b8, #0c466a) }

.missing {
  display: grid;
  place-items: center;
  min-height: 4.5rem;
  margin: 0;
  border: 1px dashed var(--glass-edge);
  color: var(--mist);
  font-size: 0.8rem;
}

.awards { margin: 0; padding: 0; list-style: none; color: var(--mist) }
.awards span { font-size: 1.3rem; line-height: 1.2 }
.why { flex-basis: 100%; margin: -0.5rem 0 0; color: var(--mist); font-size: 0.8rem }
.earned { color: var(--gold) }
