/* What's left off the paper, on every screen. */
@media print {
  :global(.shell > header),
  :global(.saw-reminder),
  :global(main button),
  :global([role=tablist]),
  :global(.screen-only) { display: none }
}

@media screen { .paper { display: none } }

/* A long name wraps, so that it can't push a column off the sheet. */
.paper td { overflow-wrap: anywhere }
.paper :is(th, .number) { white-space: nowrap }
.paper tr { break-inside: avoid }

/* Other files draw what's in the cells. */
.paper td:has(:global(.plank)) { width: 25% }
.paper :global(.mark) { white-space: nowrap; color: inherit; text-decoration: none }
.paper :global(.badge) { white-space: nowrap; print-color-adjust: exact }

/* Grain and a shadow on every board would make a long rack slow to print. */
.paper :global(.plank) { background-image: none; box-shadow: none; border: 1px solid #3d240c59 }

/* Space after a list that just fills a sheet would add a blank one. */
@media print { .paper, :global(main:has(.paper)) { margin-block-end: 0; padding-block-end: 0 } }
