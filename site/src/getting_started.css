.steps {
  display: grid;
  grid-template-columns: repeat(auto-fit, minmax(15rem, 1fr));
  gap: 1rem;
  padding: 0;
  list-style: none;
}

li { display: grid; align-content: start; gap: 0.5rem; margin: 0 }
li :global(svg) { width: 2rem; height: 2rem; color: var(--primary-text) }
h2, p { margin: 0 }
p { color: var(--muted-foreground) }
