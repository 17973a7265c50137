.part { display: grid; gap: .4rem; padding-bottom: 1rem; border-bottom: 1px solid var(--border) }
.part > h3, .part > p, .part > .input { margin: 0 }
.note { overflow-wrap: anywhere }
.meter { display: flex; height: .9rem; margin-block: .2rem; overflow: hidden; border-radius: 1rem; background: var(--border) }
.meter > span { transition: width .3s }
.picked { background: var(--primary) }
.reserved { background: repeating-linear-gradient(135deg, color-mix(in srgb, var(--primary) 55%, var(--card)) 0 3px, var(--card) 3px 5px) }
.spare { background: var(--border) }
.legend { display: flex; align-items: center; gap: .5rem }
.legend strong { margin-inline-start: auto; font-variant-numeric: tabular-nums }
.swatch { width: .8rem; height: .8rem; border-radius: 3px }
