figure { margin: 0 }
svg { display: block; width: 100% }
text { fill: var(--mist); font-size: 11px }
polygon { fill: rgb(127 233 251 / 0.12) }
polyline { fill: none; stroke: var(--lungs); stroke-width: 2; stroke-linejoin: round }
circle { fill: var(--coral); stroke: var(--abyss); stroke-width: 1.5 }
.rule { stroke: var(--glass-edge) }
.breath { stroke: var(--gold) }
.chance { stroke: var(--violet); stroke-width: 2; stroke-dasharray: 4 3; vector-effect: non-scaling-stroke }

figcaption { display: flex; flex-wrap: wrap; justify-content: center; gap: 0 1rem; margin-top: -1.1rem; font-size: 0.8rem }
.depth { color: var(--lungs) }
.breaths { color: var(--gold) }
.touches { color: var(--coral) }
.last-chance { color: var(--violet) }

@media (max-width: 40rem) {
  text { font-size: 19px }
  figcaption { margin-top: 0 }
}
