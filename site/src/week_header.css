.week-switcher {
  display: flex; align-items: center; gap: .25rem; padding: .2rem;
  border: 1px solid var(--border); border-radius: var(--radius); background: var(--card);
}
.week-switcher strong { min-width: 8rem; text-align: center }

@media print { button { display: none } }
