.in-tank { color: var(--gold) }
.in-diver { color: var(--lungs) }
.in-bubbles { color: #fff }
.in-pockets { color: #8dffc4 }
.in-sky { color: #9db6ff }

.bar { display: flex; height: 6px; border-radius: 3px; overflow: hidden }
i { background: currentColor }

dl { display: grid; grid-template-columns: repeat(5, 1fr); gap: 0 0.5rem; margin: 0.3rem 0 0 }
dt { color: inherit; font-size: 0.75rem; line-height: 1.2 }
dd { margin: 0; color: var(--foam); font-variant-numeric: tabular-nums; line-height: 1.2; white-space: nowrap }

@media (max-width: 22rem) {
  dd { font-size: 0.875rem }
}
