.chart { display: grid; margin: 0 }
.axis-title { color: var(--muted-foreground); font-size: 0.75rem; overflow-wrap: anywhere }
.axis-title.across { text-align: end }

/* The numbers on the axes are drawn in these margins. */
.area {
  width: calc(100% - 3rem);
  height: 8.5rem;
  margin: 0.75rem 0.75rem 1.375rem 2.25rem;
  overflow: visible;
}

.large .area { height: clamp(15rem, 48vw, 23rem) }
.large .axis-title, .large .tick { font-size: 0.8125rem }

.too-few { fill: var(--destructive-soft); background: var(--destructive-soft) }
.enough { fill: var(--success-soft); background: var(--success-soft) }
.limit { stroke: var(--destructive); stroke-dasharray: 4 4; opacity: 0.6 }
.grid { stroke: var(--foreground); opacity: 0.07 }
.tick { fill: var(--muted-foreground); font-size: 0.6875rem }
.tick.across { text-anchor: middle }
.tick.up { text-anchor: end }

.step { stroke: var(--muted-foreground); stroke-width: 1.75 }
.arrow { stroke-width: 2; marker-end: url(#arrowhead) }
marker { fill: var(--muted-foreground) }
.dot { fill: var(--card); stroke: var(--muted-foreground); stroke-width: 1.75 }
.dot.latest { fill: var(--tone); stroke: var(--card) }
.dot.thin { fill: var(--card); stroke: var(--muted-foreground); stroke-dasharray: 2 2.2 }
.dot.thin.latest { stroke: var(--tone); stroke-width: 2.5 }
.released { fill: none; stroke: var(--release); stroke-width: 2 }
.date { fill: var(--foreground); font-size: 0.8125rem; font-weight: 600; pointer-events: none }
.shared { position: absolute; width: 0; height: 0 }

.key {
  display: flex;
  flex-wrap: wrap;
  gap: 0.25rem 1.25rem;
  padding: 0;
  color: var(--muted-foreground);
  font-size: 0.8125rem;
  list-style: none;
}

.key li { display: flex; align-items: center; gap: 0.375rem; margin: 0 }
.swatch { width: 0.875rem; height: 0.875rem; border-radius: 50% }
.swatch.too-few { border: 1px dashed var(--destructive); border-radius: 2px }
.swatch.enough { border: 1px solid var(--success-mark); border-radius: 2px }
.swatch.earlier { width: 0.625rem; height: 0.625rem; border: 2px solid }
.swatch.latest { background: currentColor }
.swatch.thin { border: 2px dotted }
.swatch.released { border: 2px solid var(--release) }
