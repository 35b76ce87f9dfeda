.instruments {
  position: absolute;
  inset: 0.75rem 0.75rem auto;
  display: flex;
  flex-wrap: wrap;
  gap: 0.4rem;
}

.readings { display: grid; flex: 0 1 19.5rem; grid-template-columns: 4fr 4.4fr 3.6fr 2.4fr; gap: 0 0.9rem; margin: 0 }
.supply { flex: 1 1 14rem; max-width: 21rem; margin-inline-start: auto }
.tools { display: flex; align-items: center; padding: 0.25rem; touch-action: none }

/* A phone on its side has room for only one thin row above her. The narrowest need a second. */
@media (orientation: landscape) and (max-width: 46rem), (orientation: landscape) and (max-height: 24rem) {
  .instruments { inset: 0.25rem 0.25rem auto; justify-content: end; gap: 0.25rem }
  .readings, .supply { flex: 1 1 0; max-width: 17rem; align-content: center; padding: 0.25rem 0.4rem }
  .readings { column-gap: 0.5rem }
  .tools { padding: 0 }

  /* A replay's one tool keeps to the top row, where it can't hide her. */
  .instruments:has(.alone) { padding-right: 3.15rem }
  .alone { position: absolute; top: 0; right: 0 }

  .instruments :global(dt) { font-size: 0.65rem }
  .instruments :global(dd) { font-size: 0.8rem }
}

@media (orientation: portrait) and (max-width: 40rem) {
  .instruments { display: grid; grid-template-columns: minmax(0, 1fr) auto }
  .supply { max-width: none; margin: 0 }
  .tools { flex-direction: column; grid-area: 1 / 2 / span 2; padding: 0 }
  .alone { align-self: start }
}

@media (orientation: portrait) and (max-width: 22rem) {
  .instruments { inset-inline: 0.5rem }
  .readings { column-gap: 0.5rem }
  .readings, .supply { padding-inline: 0.4rem }
}
