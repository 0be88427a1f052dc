/* The frame of the page, at its widest. */
html, body { background: var(--paper) }

h2 { font-family: var(--font-heading) }

.page {
  max-width: 100rem;
  margin-inline: auto;
  padding: 0 1.5rem 2rem;
}

.masthead {
  display: flex;
  flex-wrap: wrap;
  align-items: center;
  gap: 0.5rem 0.85rem;
  padding-block: 1rem;

  h1 { font-size: 1.7rem; line-height: 1.1 }
  p { margin: 0.1rem 0 0; font-size: 0.9rem }
}

.emblem {
  display: grid;
  place-items: center;
  width: 2.9rem;
  height: 2.9rem;
  border-radius: 0.8rem;
  background: var(--good);
  color: var(--sheet);
  font-size: 1.5rem;
}

.toolbar { display: flex; gap: 0.15rem; margin-left: auto }

.stand-in {
  margin: 0 0 1rem;
  padding: 0.6rem 1rem;
  border: 1px solid var(--doubt);
  border-radius: 10px;
  background: var(--doubt-wash);
  color: var(--ink);
}

.desk {
  display: grid;
  grid-template:
    "questions drawings answer" auto
    "rules drawings answer" 1fr
    / 22rem minmax(0, 1fr) 25rem;
  align-items: start;
  gap: 1.1rem;
  padding: 0;
}

.drawings {
  grid-area: drawings;
  position: sticky;
  top: 1rem;
  display: grid;
  gap: 1.1rem;
}

figure {
  margin: 0;
  overflow: hidden;
  border: 1px solid var(--rule);
  border-radius: 14px;
  background: var(--sheet);

  > svg { display: block; width: 100%; user-select: none }
  text { fill: var(--ink); font-size: 13px; text-anchor: middle; dominant-baseline: central }
}

.rules {
  grid-area: rules;
  padding-inline: 0.4rem;
  color: var(--muted-foreground);
  font-size: 0.87rem;
  line-height: 1.45;

  h2 { margin: 0; color: var(--ink); font-size: 1.05rem }
  p, li { margin: 0.35rem 0 0 }
  ol { margin: 0 0 0.6rem; padding-left: 1.2rem }
  strong { color: var(--ink) }
}
