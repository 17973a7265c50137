.day { display: grid; grid-template-columns: 8rem 1fr; gap: .75rem; padding-block: 1rem; border-top: 1px solid var(--border) }
.day > hgroup { align-self: start }
.dishes { display: grid; grid-template-columns: repeat(auto-fill, minmax(13.5rem, 1fr)); gap: .75rem }
.dish { display: flex; flex-direction: column; gap: .2rem; padding: .75rem .9rem .55rem; overflow-wrap: anywhere }
.dish > * { margin-block: 0 }
.dish > .row { --gap: .1rem; margin-top: auto; padding-top: .3rem }
.add { height: auto; min-height: 3rem; border: 1px dashed var(--input); color: var(--muted-foreground) }

@media (max-width: 40rem) { .day { grid-template-columns: 1fr } }
@media print { button { display: none } }
