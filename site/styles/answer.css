/* The verdict, its reasons and the alternatives. */
.answer {
  grid-area: answer;
  display: grid;
  gap: 1.1rem;

  h2 { margin: 0 0 0.5rem; font-size: 1.2rem }
  h3 { margin: 0; font: 600 0.95rem/1.35 var(--font-sans); letter-spacing: 0; text-wrap: pretty }
  p { margin: 0 }
  ul { margin: 0; padding: 0; list-style: none }
}

.verdict {
  --tone: var(--good);
  --wash: var(--good-wash);

  overflow: hidden;
  border: 1px solid color-mix(in srgb, var(--tone) 40%, var(--sheet));
  border-radius: 14px;
  background: var(--sheet);

  &.fails { --tone: var(--bad); --wash: var(--bad-wash) }
  &.qualified { --tone: var(--doubt); --wash: var(--doubt-wash) }
}

.ruling {
  display: flex;
  align-items: center;
  gap: 0.85rem;
  padding: 0.9rem 1rem;
  background: var(--wash);
  color: var(--tone);
  transition: background 0.2s;

  svg { flex: none; width: 2.3rem; height: 2.3rem }
  h2 { margin: 0; font-size: 1.55rem; line-height: 1.15; color: inherit }
  p { color: var(--ink); font-size: 0.9rem }

  .warning {
    margin-block: 0.45rem;
    padding-left: 0.6rem;
    border-left: 3px solid var(--doubt);
    color: var(--ink);
    font-size: 0.9rem;
    line-height: 1.4;

    li { margin: 0 }
    li:not(:last-child) { font-weight: 600 }
  }
}

.findings li {
  display: grid;
  grid-template-columns: 1fr auto;
  align-items: baseline;
  gap: 0.1rem 0.75rem;
  margin: 0;
  padding-block: 0.6rem;
  border-top: 1px solid var(--rule);

  strong { color: var(--tone); font-size: 0.92rem; font-variant-numeric: tabular-nums }
  p, svg, .bar-key { grid-column: 1 / -1 }
  p { color: var(--muted-foreground); font-size: 0.87rem; line-height: 1.4 }
}

.findings.failures li { padding-inline: 1rem }

.passed {
  --tone: var(--good);

  padding-inline: 0.25rem;

  strong { font-weight: 500 }
}

.coverage-bar {
  width: 100%;
  height: 18px;
  margin-top: 0.25rem;

  rect { y: 4px; height: 10px }
  .track { fill: var(--rule) }
  .with-shed { fill: var(--tone) }
  .already { fill: var(--built) }
  .limit { y: 0; height: 18px; fill: var(--ink) }
}

.bar-key {
  display: flex;
  gap: 0.9rem;
  color: var(--muted-foreground);
  font-size: 0.78rem;

  span::before { content: ""; display: inline-block; width: 0.6rem; height: 0.6rem; margin-right: 0.3rem }
  .already::before { background: var(--built) }
  .with-shed::before { background: var(--tone) }
  .limit::before { width: 2px; background: var(--ink) }
}

.unmet {
  padding: 0.7rem 1rem;
  border: 1px solid color-mix(in srgb, var(--patch) 40%, var(--sheet));
  border-radius: 14px;
  background: var(--patch-wash);
  color: var(--ink);

  h2 { margin-bottom: 0.3rem; color: var(--patch) }
  li { margin: 0; font-size: 0.95rem; font-weight: 600 }
  p { margin-top: 0.3rem; font-size: 0.85rem; line-height: 1.4 }
}

.alternatives {
  header {
    display: flex;
    flex-wrap: wrap;
    align-items: center;
    justify-content: space-between;
    gap: 0 0.75rem;
    margin-bottom: 0.3rem;
    padding-inline: 0.25rem;

    h2 { margin: 0 }
    label { padding-block: 0.4rem; font-size: 0.9rem }
  }

  ul { display: grid; gap: 0.45rem }

  li {
    display: grid;
    grid-template-columns: auto 1fr auto;
    align-items: center;
    gap: 0.7rem;
    margin: 0;
    padding: 0.65rem 0.75rem;
    border: 1.5px solid var(--rule);
    border-radius: 12px;
    background: var(--sheet);

    > svg { width: 1.25rem; height: 1.25rem; color: var(--idea) }
  }

  li button { background: var(--idea); color: var(--sheet) }
  li button:hover { filter: brightness(1.15) }
  li.outlined { border: 1.5px dashed var(--idea); background: var(--idea-wash) }
  li p { color: var(--muted-foreground); font-size: 0.87rem; line-height: 1.4 }
  li .unrounded { color: var(--doubt) }
  > p { padding: 0.45rem 0.25rem 0; font-size: 0.85rem }
  .no-way, .on-hold { padding-top: 0; font-size: 1rem }
}
