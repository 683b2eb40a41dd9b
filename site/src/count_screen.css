form > .primary { width: 100%; height: 3rem }
progress { width: 100% }
li { color: var(--muted-foreground) }
li.done { color: var(--success) }
li a { color: var(--foreground); font-weight: 600 }

.found {
  display: grid;
  flex: none;
  color: var(--muted-foreground);
  font-size: 0.8125rem;
  font-variant-numeric: tabular-nums;
  text-align: end;
}
