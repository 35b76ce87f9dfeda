dt { color: var(--mist); font-size: 0.75rem }

dd {
  margin: 0;
  font-size: clamp(1rem, 4vw, 1.3rem);
  font-variant-numeric: tabular-nums;
  line-height: 1.2;
  white-space: nowrap;
}

@media (max-width: 22rem) {
  dd { font-size: 0.875rem }
}
