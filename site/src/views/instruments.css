.instruments {
  position: absolute;
  inset: 0.75rem 0.75rem auto;
  display: flex;
  flex-wrap: wrap;
  gap: 0.4rem;
}

.readings { display: grid; flex: 0 1 19.5rem; grid-template-columns: 4fr 4.4fr 3.6fr 2.4fr; gap: 0; margin: 0 }
.supply { flex: 1 1 14rem; max-width: 21rem; margin-inline-start: auto }
.tools { display: flex; align-items: center; padding: 0.25rem }

@media (max-width: 40rem) {
  .instruments { display: grid; grid-template-columns: minmax(0, 1fr) auto }
  .supply { max-width: none; margin: 0 }
  .tools { flex-direction: column; grid-area: 1 / 2 / span 2; padding: 0 }
}
