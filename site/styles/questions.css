/* The questions and their fields. */
.questions {
  grid-area: questions;
  border: 1px solid var(--rule);
  border-radius: 14px;
  background: var(--sheet);

  [role="tablist"] { gap: 0; padding: 0.35rem 0.4rem 0 }
  [role="tab"] { flex: auto; justify-content: center; padding-inline: 0.15rem; font-size: 0.88rem }
  [role="tabpanel"] { display: grid; gap: 0.9rem; margin: 0; padding: 1.1rem }

  h2 { margin: 0; font-size: 1.3rem; outline: none }
  p { margin: 0; color: var(--muted-foreground); font-size: 0.92rem }
  h2 + p { margin-top: -0.5rem }

  .note {
    padding: 0.55rem 0.75rem;
    border-radius: 8px;
    background: var(--paper);
    color: var(--ink);
  }

  footer { display: flex; align-items: center; gap: 0.4rem; margin-top: 0.2rem }
  footer small { margin-right: auto; white-space: nowrap }
}

.pair {
  display: grid;
  grid-template-columns: repeat(2, minmax(0, 1fr));
  align-items: end;
  gap: 0.75rem;

  label { font-size: 0.87rem }
  p { grid-column: 1 / -1; margin-top: -0.4rem; font-size: 0.82rem }
  input { min-width: 0; font-size: 1.07rem; font-variant-numeric: tabular-nums }
  .input:has([aria-invalid="true"]) { border-color: var(--bad); outline-color: var(--bad) }
}

.streets {
  display: grid;
  gap: 0.4rem;

  label {
    display: flex;
    align-items: center;
    gap: 0.6rem;
    padding: 0.6rem 0.75rem;
    border: 1px solid var(--rule);
    border-radius: 8px;
  }

  label:has(:checked) { border-color: var(--good); background: var(--good-wash) }
  small { margin-left: auto }
}

.shapes {
  display: grid;
  grid-template-columns: repeat(3, 1fr);
  gap: 0.5rem;

  button { flex-direction: column; gap: 0.3rem; height: auto; padding: 0.7rem 0.3rem 0.5rem }
  [aria-pressed="true"] { border-color: var(--good); background: var(--good-wash); color: var(--good) }

  svg {
    width: 3rem;
    height: auto;
    fill: none;
    stroke: currentColor;
    stroke-width: 2;
    stroke-linecap: round;
    stroke-linejoin: round;
  }
}

.direction {
  display: grid;
  gap: 0.35rem;
  font-size: 0.87rem;
  font-weight: 500;

  .segmented { display: flex; width: 100% }
  button { flex: 1 }
}

.piece-list {
  display: grid;
  gap: 0.4rem;
  margin: 0;
  padding: 0;
  list-style: none;

  li { margin: 0; border: 1px solid var(--rule); border-radius: 8px }
  li.open { border-color: var(--good) }
  .heading { display: flex; align-items: center }
  .plain { display: flex; flex: 1; align-items: center; gap: 0.4rem; padding: 0.55rem 0.3rem 0.55rem 0.5rem }
  small { margin-left: auto; color: var(--muted-foreground) }
  .pair { gap: 0.6rem; padding: 0.15rem 0.6rem 0.7rem }
  .overflow { padding: 0 0.6rem 0.55rem; color: var(--bad); font-size: 0.85rem }
}
