.title { flex: 1 1 auto }
h1 { overflow-wrap: anywhere }
h2 { margin: 0; font-size: 1rem }
.summary { display: grid; grid-template-columns: minmax(0, 1fr) 21rem; gap: 1rem }

@media (max-width: 56rem) {
  .summary { grid-template-columns: minmax(0, 1fr) }
}
