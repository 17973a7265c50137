.steps { padding: .5rem; background: var(--muted) }
.steps :global([role=tablist]) { display: flex; flex-direction: column; gap: 2px; border: 0; box-shadow: none; overflow: visible }
.steps :global([role=tab]) {
  display: flex; justify-content: start; gap: .6rem; height: auto; min-height: 3.2rem; min-width: 0; margin: 0; padding: .35rem .6rem;
  border: 0; border-radius: var(--radius); box-shadow: none; text-align: start; color: var(--foreground);
}
.steps :global([role=tab][aria-selected=true]) { background: var(--card); box-shadow: 0 0 0 1px var(--border) }
.mark {
  display: grid; place-items: center; flex: none; width: 1.9rem; height: 1.9rem; border-radius: 50%;
  border: 1px solid var(--input); font-size: .8rem; font-weight: 600; color: var(--muted-foreground);
}
.mark.done { border-color: var(--primary); background: var(--primary); color: var(--primary-foreground) }
.words { display: grid; min-width: 0; line-height: 1.3 }
.words small { overflow: hidden; text-overflow: ellipsis; white-space: nowrap; font-weight: 400; color: var(--muted-foreground) }

/* A phone has room for just the letters, so the words are left for screen readers. */
@media (max-width: 40rem) {
  .steps :global([role=tablist]) { flex-direction: row; gap: 0 }
  .steps :global([role=tab]) { flex: 1; justify-content: center; min-height: 2.75rem; padding: 0 }
  .words { position: absolute; width: 1px; height: 1px; overflow: hidden; clip-path: inset(50%) }
}
