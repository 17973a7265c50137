.offer {
  display: grid; grid-template-columns: auto 1fr auto; align-items: center; gap: .8rem; width: 100%; padding: .7rem 1rem;
  border: 1px solid var(--input); border-radius: var(--radius); text-align: start;
}
.offer strong { font-size: 1.1rem }
.offer :global(svg) { width: 1.4rem; height: 1.4rem; color: var(--primary-text) }
.offer:hover { border-color: var(--primary) }
.offer[aria-pressed=true] { border-color: var(--primary); background: color-mix(in srgb, var(--primary) 12%, var(--card)) }
