/* The review panel. */
.is-blocked { --tone: var(--bad) }
.is-ready { --tone: var(--ink) }
.is-changed { --tone: var(--caution) }
.is-approved { --tone: var(--good) }

.review {
  display: flex;
  flex-direction: column;
  height: 100%;
  overflow-wrap: anywhere;

  h2, h3, h4, p, ul, ol { margin: 0 }
  ul, ol { padding: 0; list-style: none }
  h3 { color: var(--muted-foreground); font-size: .72rem; letter-spacing: .07em; text-transform: uppercase }
  h4 { font-size: .92rem }
  > .empty { margin: 1rem }
  > [role="tablist"] { flex: none; padding-inline: 1rem }
}

.review-body {
  display: grid;
  flex: 1;
  align-content: start;
  gap: 1.4rem;
  min-height: 0;
  margin: 0;
  padding: 1rem;
  overflow-y: auto;
  outline-offset: -2px;

  section { display: grid; gap: .5rem }
}

/* However many products there are, they leave the review half the window. */
.products {
  display: flex;
  flex: none;
  flex-wrap: wrap;
  gap: .4rem;
  max-height: max(3.5rem, 13dvh);
  margin-bottom: .5rem;
  padding: .75rem 1rem .25rem;
  overflow-y: auto;
  scroll-padding-block: .25rem;

  button { max-width: 100%; border-radius: 1rem }
  span { overflow: hidden; text-overflow: ellipsis }
  svg { color: var(--tone) }
  [aria-pressed="true"] { border-color: var(--ink); box-shadow: 0 0 0 1px var(--ink) }
}

.verdict {
  display: flex;
  align-items: center;
  justify-content: space-between;
  gap: .75rem;
  margin: 0 1rem .25rem;
  padding: .7rem .9rem;
  border-radius: var(--radius);
  background: color-mix(in srgb, var(--tone) 10%, transparent);

  h2 { color: var(--tone); font-size: 1.1rem }
  .name { overflow: hidden; font-weight: 600; text-overflow: ellipsis; white-space: nowrap }
  > div { min-width: 0 }
  > button { flex: none }
}

.problems { --tone: var(--bad) }
.cautions { --tone: var(--caution) }
.waived { --tone: var(--muted-foreground) }

:is(.problems, .cautions, .waived) li {
  display: flex;
  align-items: start;
  gap: .5rem;
  padding-block: .25rem;

  > svg { flex: none; width: 1rem; height: 1.3rem; color: var(--tone) }
  > span { flex: 1 }
  > button { flex: none }
  small { display: block; color: var(--muted-foreground) }
}

.scope {
  display: grid;
  gap: .4rem;
  overflow-wrap: anywhere;

  p, ul { margin: 0 }
  ul { max-height: 30dvh; overflow-y: auto }
}

.duty {
  overflow: hidden;
  border: 1px solid var(--border);
  border-radius: var(--radius);

  header { display: flex; flex-wrap: wrap; align-items: center; justify-content: space-between; padding: .55rem .75rem }
  header p { width: 100%; color: var(--muted-foreground); font-size: .82rem }
}

.source {
  display: grid;
  justify-content: stretch;
  gap: .1rem;
  width: 100%;
  padding: .45rem .75rem;
  border-top: 1px solid var(--border);
  border-radius: 0;
  outline-offset: -2px;
  text-align: start;

  &:hover { background: var(--paper) }
  &[aria-pressed="true"] { background: color-mix(in srgb, var(--marker) 32%, transparent) }
}

.hops {
  display: flex;
  flex-wrap: wrap;
  gap: 0 .6rem;
  font-size: .78rem;

  i { color: var(--wire); font-style: normal; font-weight: 600 }
}

.stops {
  overflow: hidden;
  border: 1px dashed var(--input);
  border-radius: var(--radius);

  > :first-child { border-top: 0 }
}

.plan {
  display: grid;
  gap: .4rem;
  padding: .7rem .75rem;
  border: 1px solid var(--ink);
  border-radius: var(--radius);
  background: var(--card);

  footer { display: flex; align-items: center; justify-content: space-between }
}

.choice {
  overflow: hidden;
  border: 1px solid var(--border);
  border-radius: var(--radius);

  h4, label { padding: .5rem .75rem }
  label { display: flex; align-items: center; gap: .6rem; width: 100%; border-top: 1px solid var(--border) }
  label:has(:checked) { background: var(--paper) }
  input + span { display: grid; flex: 1 }
  small { color: var(--muted-foreground) }
  .badge { flex: none }
}

.notices li {
  display: flex;
  flex-wrap: wrap;
  align-items: center;
  justify-content: space-between;
  gap: .1rem .5rem;
  padding-block: .6rem;
  border-top: 1px solid var(--border);

  p { width: 100%; color: var(--muted-foreground); font-size: .82rem; white-space: pre-line }
}

dialog.changes {
  width: min(60rem, 94vw);
  max-width: none;

  h2 { margin-bottom: .75rem }
}
