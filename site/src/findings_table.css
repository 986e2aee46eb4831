/* Nine columns have to fit a small laptop, and a sheet of paper. A phone has cards instead. */
@media print, (min-width: 48.01rem) {
  .ranking :global(:is(th, td):not(:first-child)) { padding-inline-start: .35rem }
  .ranking :global(:is(th, td):not(:last-child)) { padding-inline-end: .35rem }
  .ranking :global(td.wrap) { min-width: 7rem }
}

@media print { .ranking { zoom: .72 } }
