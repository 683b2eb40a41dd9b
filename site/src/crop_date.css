.crop > span { display: flex; align-items: center; gap: 0.375rem; color: var(--muted-foreground) }
