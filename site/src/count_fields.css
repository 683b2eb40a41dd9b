.tally {
  display: grid;
  grid-template-columns: minmax(0, 1fr) 3rem 5rem 3rem;
  align-items: center;
  gap: 0.375rem;
}

.tally > div { display: grid; overflow-wrap: anywhere }
.tally button, .tally input { height: 3rem; min-width: 0; padding: 0; touch-action: manipulation }
.tally input { font-size: 1.25rem; font-weight: 600; text-align: center }
.tally :global(.field-error) { grid-column: 1 / -1; order: 1 }

/* A predator and its pests. */
.together { display: grid; gap: 0.5rem; padding-top: 1rem; border-top: 1px solid var(--border) }
.together:not(:has(.tally)) { display: none }
p { margin: 0 }

/* Beside the buttons, a phone has no room for a name such as Phytoseiulus. */
@media (max-width: 26rem) {
  .tally { grid-template-columns: 4rem minmax(0, 1fr) 4rem }
  .tally > div { grid-column: 1 / -1; grid-template-columns: minmax(0, 1fr) auto; gap: 0.5rem }
}
