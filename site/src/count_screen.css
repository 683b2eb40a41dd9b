form > .primary { width: 100%; height: 3rem }
progress { width: 100% }
li { align-items: start; color: var(--muted-foreground) }
li.done { color: var(--success) }
li a { color: var(--foreground); font-weight: 600 }
li > :global(svg) { margin-top: 0.125rem }
li small { display: block; white-space: normal }
.pest { display: flex; justify-content: space-between; gap: 0.75rem; margin-top: 0.25rem }

.found {
  display: grid;
  flex: none;
  align-content: start;
  margin: 0;
  color: var(--muted-foreground);
  font-size: 0.8125rem;
  font-variant-numeric: tabular-nums;
  text-align: end;
}
