/* The page's colors, its top bar, and how its main parts share the window. */
:root {
  --spacing: 3.5px;
  --paper: light-dark(#f7f4ec, #161513);
  --ink: light-dark(#12403c, #bfe8e0);
  --bad: light-dark(#bb2d25, #ff8f85);
  --good: light-dark(#1c7440, #74d39a);
  --caution: light-dark(#8f5a00, #f0bd5e);
  --marker: light-dark(#ffdd57, #7d6612);
}

.app { display: grid; grid-template: auto minmax(0, 1fr) / minmax(0, 1fr); height: 100dvh }
.workbench { display: flex; flex-direction: column; height: 100%; margin: 0; padding: 0 }

.top-bar {
  display: flex;
  flex-wrap: wrap;
  align-items: center;
  gap: 0 1.75rem;
  min-height: 3.25rem;
  padding: 0 1rem;
  border-bottom: 1px solid var(--border);

  h1 { display: flex; align-items: center; gap: .5rem; margin: 0; font-size: 1.05rem; color: var(--ink) }
  [role="tablist"] { align-self: stretch; align-items: stretch; border: 0; box-shadow: none }
  [role="tab"] { height: auto }
  .tools { display: flex; align-items: center; gap: .25rem; margin-inline-start: auto }
}

.app.stacked {
  &, .workbench, .review { height: auto }
  .top-bar h1 { width: 100%; padding-top: .6rem }
  .top-bar [role="tablist"] { min-height: 2.6rem }
  .canvas { flex: none; height: min(80vw, 60dvh) }
  .review { border-top: 1px solid var(--border) }
}
