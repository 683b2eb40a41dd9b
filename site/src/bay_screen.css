.title { flex: 1 1 auto }
h1 { overflow-wrap: anywhere }
h2 { margin: 0; font-size: 1rem }
.summary { display: grid; grid-template-columns: minmax(0, 1fr) 21rem; gap: 1rem }
.details { --gap: 1.5rem }
.empty { overflow-wrap: anywhere }

/* Eight long names don't fit in one row. */
.pest-tabs { flex-wrap: wrap; row-gap: 0; height: auto }
.pest-tabs :global([role=tab]) { max-width: 100%; height: auto; padding-block: 0.5rem; white-space: normal }
.pest-label { display: grid; min-width: 0; overflow-wrap: anywhere; text-align: start }
.pest-label small { display: flex; align-items: center; gap: 0.25rem; color: var(--tone) }

@media (max-width: 56rem) {
  .summary { grid-template-columns: minmax(0, 1fr) }
}
