.timeline { --thumb: 0.5rem; position: relative; border-radius: 4px; background: rgb(4 24 38 / 0.5) }

/* The plot runs from the middle of the thumb at one end to its middle at the other. */
svg { position: absolute; top: 4px; left: calc(var(--thumb) / 2); width: calc(100% - var(--thumb)); height: calc(100% - 8px); overflow: visible }
svg * { vector-effect: non-scaling-stroke }
polygon { fill: rgb(127 233 251 / 0.12) }
polyline { fill: none; stroke: var(--lungs); stroke-width: 1.5; stroke-linejoin: round }
.chance { stroke: var(--violet); stroke-width: 2; stroke-dasharray: 4 3 }
.touch { stroke: var(--coral); stroke-width: 7; stroke-linecap: round }

input {
  position: absolute;
  inset: 0;
  width: 100%;
  height: 100%;
  min-height: 0;
  margin: 0;
  padding: 0;
  appearance: none;
  background: none;
  cursor: pointer;
  touch-action: none;
}

input::-webkit-slider-runnable-track { height: 100%; background: none }
input::-moz-range-track { background: none }
input::-moz-range-progress { background: none }
input::-webkit-slider-thumb { appearance: none; width: var(--thumb); height: 100%; margin: 0; border: 2px solid var(--foam); border-radius: 4px; background: none; box-shadow: none }
input::-moz-range-thumb { box-sizing: border-box; width: var(--thumb); height: 100%; border: 2px solid var(--foam); border-radius: 4px; background: none }
