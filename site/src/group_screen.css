.definition { display: grid; grid-template-columns: auto 1fr; gap: .25rem 1rem; overflow-wrap: anywhere }
.definition > dt { color: var(--muted-foreground) }
.definition > dd { margin: 0 }
.standings { --column-width: 17rem; align-items: start }
.standings header { min-height: 2rem }
.item { overflow-wrap: anywhere }
