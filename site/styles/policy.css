/* The policy editor. */
.policy {
  display: grid;
  grid-template-columns: minmax(0, 1fr);
  flex: 1;
  align-content: start;
  gap: 2rem;
  min-height: 0;
  padding: 1.25rem;
  overflow-y: auto;
  background: var(--paper);

  > section { display: grid; grid-template-columns: minmax(0, 1fr); gap: .8rem }
  > section > header { display: flex; align-items: start; justify-content: space-between; gap: 1rem }
  > section > header > button { flex: none }
  h2, h3, p { margin: 0 }
}

.licenses { display: grid; grid-template-columns: repeat(auto-fill, minmax(min(25rem, 100%), 1fr)); gap: .8rem; outline: none }

.license {
  padding: .6rem .9rem;
  border: 1px solid var(--border);
  border-radius: var(--radius);
  background: var(--background);

  > header { display: flex; flex-wrap: wrap; align-items: center; margin-bottom: .3rem; overflow-wrap: anywhere }
  > header small { flex: 1; margin-inline-start: .6rem; white-space: nowrap }
  > header p { width: 100%; color: var(--muted-foreground); font-size: .82rem }
  :is(th, td):not(:first-child) { width: 16%; padding-inline: .2rem; text-align: center }
  th { font-size: .75rem }
  :is(th, td):first-child, td:first-child > * { min-width: 0 }
}

.duty-ticks { display: grid; grid-template-columns: 1fr 1fr }

.row-buttons { display: flex }
.row-buttons button { margin-inline: 0 }
