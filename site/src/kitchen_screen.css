.days { display: grid; grid-template-columns: repeat(auto-fill, minmax(14rem, 1fr)); gap: 1rem }
.day { display: grid; gap: .6rem; align-content: start; break-inside: avoid }
.day > * { margin-block: 0 }
.day h2 { display: flex; justify-content: space-between; align-items: baseline }
.day h2 small { font-weight: 400 }
.total { display: grid; grid-template-columns: 1fr auto; gap: .1rem .75rem; align-items: baseline; overflow-wrap: anywhere }
.total strong { font-size: 1.25rem; font-variant-numeric: tabular-nums }
.bar { grid-column: 1 / -1; overflow: hidden; border-radius: 3px; background: var(--muted) }
.bar > div { height: 5px; background: var(--primary) }
.uncounted { display: flex; flex-wrap: wrap; gap: .5rem 1.75rem; padding: 0; list-style: none }
.uncounted > li { display: flex; align-items: center; gap: .4rem; margin: 0 }

/* The border and the weight still show on a black and white printer. */
.held { display: inline-block; padding-inline: .3em; border: 2px solid; border-radius: 4px; color: var(--destructive) }

@media screen { .packing { max-height: 75vh } }

/* All seven days have to fit across a sheet of paper, so a word that's wider than its column is broken. */
@media print {
  .packing :global(table) { width: 100% !important; min-width: 0 !important; table-layout: fixed }
  .packing :global(:is(col, th, td)) { width: auto !important; min-width: 0 !important; font-size: .8rem }
  .packing :global(:is(th, td)) { padding-inline: .25rem !important }
  .packing :global(:is(col, th):first-child) { width: 19% !important }
  .packing :global(td), .alert, .uncounted a { overflow-wrap: anywhere }
}
