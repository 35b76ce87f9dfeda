p { margin: 0; color: var(--mist); font-size: 0.8rem }

/* The margin keeps a touch that gets the focus clear of the log's buttons. */
.row-link { font-size: inherit; text-decoration: underline; scroll-margin-bottom: 6rem }

/* On a phone the columns share the room that there is, in place of the widths that they're given. */
@media (max-width: 27rem) {
  div :global(table) { table-layout: auto; min-width: 0 !important }
  div :global(:is(col, th)) { width: auto !important }
  div :global(th button) { gap: 0.1rem; max-width: none }
}
