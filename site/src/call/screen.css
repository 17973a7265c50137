.call { display: grid; grid-template-columns: minmax(0, 1fr) 18rem; gap: 1.5rem; align-items: start }
.guide { display: grid; grid-template-columns: 13rem minmax(0, 1fr); gap: 0; padding: 0; overflow: hidden }
.step { --gap: .8rem; margin: 0; padding: 1.5rem; align-content: start; outline-offset: -3px }

@media (max-width: 64rem) { .call { grid-template-columns: minmax(0, 1fr) } }
@media (max-width: 40rem) {
  .guide { grid-template-columns: minmax(0, 1fr) }
  .step { padding: 1rem }
}
