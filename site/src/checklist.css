.card { overflow-wrap: anywhere }
.conclusion { padding: 0.75rem 1rem; border-radius: var(--radius); font-weight: 600 }
dl { display: grid; gap: 0; margin: 0 }

dl > div {
  display: grid;
  grid-template-columns: 1fr auto;
  gap: 0.25rem 1rem;
  padding-block: 0.875rem;
}

dl > div + div { border-top: 1px solid var(--border) }
dt, .answer { color: var(--foreground); font-size: 1rem; font-weight: 600 }
dd { margin: 0 }
.why { grid-column: 1 / -1; color: var(--muted-foreground) }
.guide { margin-top: auto; color: var(--muted-foreground); font-size: 0.8125rem }
