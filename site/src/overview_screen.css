.headline {
  display: grid;
  grid-template-columns: minmax(0, 1fr) auto;
  align-items: center;
  gap: 1.25rem;
}

.headline h1 { font-size: clamp(2rem, 5vw, 2.75rem); line-height: 1.15; margin-bottom: 0.5rem }

.headline h1 small {
  display: block;
  color: var(--primary-text);
  font-size: 1.125rem;
  letter-spacing: 0;
}

.headline p { margin: 0; color: var(--muted-foreground); overflow-wrap: anywhere }
.headline strong { color: var(--destructive); font-weight: 600 }

/* The columns widen to suit the longest name, and one that still doesn't fit wraps. */
.houses {
  --least-width: clamp(4.75rem, var(--longest-name) * 0.45rem + 0.5rem, 10rem);
  display: grid;
  grid-column: 1 / -1;
  grid-template-columns: repeat(auto-fit, minmax(var(--least-width), 1fr));
  grid-auto-rows: max-content;
  width: min(100%, var(--count) * 10rem);
  gap: 0.5rem 0.1875rem;
  margin: 0;
  padding: 0;
  list-style: none;
}

/* Each bay has the gable end of a glasshouse. */
.houses a {
  display: grid;
  grid-template-columns: minmax(0, 1fr);
  justify-items: center;
  align-content: start;
  height: 100%;
  gap: 0.125rem;
  padding: 1.375rem 0.25rem 0.375rem;
  border-bottom: 3px solid;
  border-radius: 0;
  font-size: 0.8125rem;
  font-weight: 600;
  text-decoration: none;
  clip-path: polygon(0 1.125rem, 50% 0, 100% 1.125rem, 100% 100%, 0 100%);
}

.houses a:is(:hover, :focus-visible) { background: var(--tone); color: var(--background) }
.houses span { max-width: 100%; overflow-wrap: anywhere; text-align: center }

.bays {
  display: grid;
  grid-template-columns: repeat(auto-fill, minmax(min(19rem, 100%), 1fr));
  gap: 1rem;
}

.bay { display: flex; flex-direction: column; gap: 0.75rem; padding: 1rem }
.bay.needs_release { border-color: var(--tone); box-shadow: 0 0 0 1px var(--tone) }

.bay header {
  display: flex;
  flex-wrap: wrap;
  justify-content: space-between;
  gap: 0.5rem;
  margin: 0;
}

.bay h2 { font-size: 1.125rem; overflow-wrap: anywhere }
.bay h2 a { color: inherit; text-decoration: none }
.bay h2 a:hover { text-decoration: underline }
.bay footer { display: flex; gap: 0.5rem; margin-top: auto }

.pests { display: grid; grid-template-columns: minmax(0, 1fr); gap: 0.25rem; margin: 0; font-size: 0.875rem }
.pests > div { display: flex; align-items: start; justify-content: space-between; gap: 0.75rem }
.pests dt { color: var(--foreground); font-size: inherit; font-weight: 400; overflow-wrap: anywhere }
.pests .charted dt { font-weight: 600 }
.pests dd { display: flex; flex: none; align-items: center; gap: 0.25rem; margin: 0; color: var(--tone) }

.reasons {
  display: grid;
  gap: 0.125rem;
  margin: 0;
  padding: 0;
  font-size: 0.875rem;
  overflow-wrap: anywhere;
  list-style: none;
}

.reasons li { margin: 0 }

@media (max-width: 40rem) {
  .headline { grid-template-columns: minmax(0, 1fr) }
}

/* A phone, held either way. */
@media screen and (max-width: 40rem), screen and (max-height: 30rem) {
  .houses { max-height: 25svh; overflow-y: auto }
}
