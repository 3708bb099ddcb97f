/* The strip under the canvas. It has room for any of its forms, so the canvas doesn't jump. */
.inspector {
  display: grid;
  grid-template-columns: minmax(0, 1fr);
  align-content: start;
  gap: .6rem;
  min-height: 10.75rem;
  padding: .75rem 1rem;
  border-top: 1px solid var(--border);
  outline: none;

  header { display: flex; flex-wrap: wrap; align-items: center; gap: .4rem; min-height: 2rem }
  h2 { flex: 1 1 8rem; margin: 0; font-size: 1rem; overflow-wrap: anywhere }
  p { margin: 0; font-size: .82rem }
}

.kinds {
  display: grid;
  grid-template-columns: repeat(auto-fit, minmax(9rem, 1fr));
  gap: .6rem 1rem;

  > * { display: grid; align-content: start; justify-content: start; gap: .15rem; text-align: start }
  b { display: flex; align-items: center; gap: .5rem; color: var(--wire) }
  svg { width: 36px; height: 8px }
  small { color: var(--muted-foreground) }
  button { padding: .7rem; border: 1px solid var(--border); border-radius: var(--radius) }
  button:hover { border-color: var(--wire) }
  [aria-pressed="true"] { background: color-mix(in srgb, var(--wire) 8%, transparent); box-shadow: 0 0 0 2px var(--wire) }
}

.fields {
  display: flex;
  flex-wrap: wrap;
  gap: .6rem 1rem;

  label { display: grid; flex: 1 1 9rem; grid-template-columns: minmax(4rem, max-content) minmax(0, 1fr); align-items: center; gap: .5rem }
  input { grid-column: 2 }
  .long { flex: 2 1 14rem }
}

.chips { display: grid; grid-template-columns: 4rem minmax(0, 1fr); align-items: center; gap: 0 .5rem }
