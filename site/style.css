@import "stet/look";
@import "./styles/plan.css";
@import "./styles/elevations.css";
@import "./styles/questions.css";
@import "./styles/answer.css";

@palette { color: #2f6b4a; gray: warm }

:root {
  --radius: 10px;
  --font-size: 15px;
  --font-heading: "Iowan Old Style", "Palatino Linotype", Palatino, Georgia, serif;

  --paper: light-dark(#f5f1e6, #181a16);
  --sheet: light-dark(#fffdf8, #22251f);
  --ink: light-dark(#2b2f27, #e9e7dc);
  --rule: light-dark(#e0d9c6, #393d33);
  --good: light-dark(#256b43, #86d1a0);
  --good-wash: light-dark(#e2f0dd, #203526);
  --bad: light-dark(#b03a1e, #f59c82);
  --bad-wash: light-dark(#fbe7dd, #3d2620);
  --idea: light-dark(#1f5fae, #8fbdf5);
  --idea-wash: light-dark(#e8f0fa, #212d3b);
}

html, body { background: var(--paper) }

.page {
  max-width: 100rem;
  margin-inline: auto;
  padding: 0 1.5rem 2rem;
}

.masthead {
  display: flex;
  flex-wrap: wrap;
  align-items: center;
  gap: 0.5rem 0.85rem;
  padding-block: 1rem;

  h1 { font-size: 1.7rem; line-height: 1.1 }
  p { margin: 0.1rem 0 0; font-size: 0.9rem }
}

.emblem {
  display: grid;
  place-items: center;
  width: 2.9rem;
  height: 2.9rem;
  border-radius: 0.8rem;
  background: var(--good);
  color: var(--sheet);
  font-size: 1.5rem;
}

.toolbar { display: flex; gap: 0.15rem; margin-left: auto }

.desk {
  display: grid;
  grid-template:
    "questions drawings answer" auto
    "rules drawings answer" 1fr
    / 22rem minmax(0, 1fr) 25rem;
  align-items: start;
  gap: 1.1rem;
  padding: 0;
}

.drawings {
  grid-area: drawings;
  display: grid;
  gap: 1.1rem;
}

figure {
  margin: 0;
  overflow: hidden;
  border: 1px solid var(--rule);
  border-radius: 14px;
  background: var(--sheet);

  > svg { display: block; width: 100%; user-select: none }
  text { fill: var(--ink); font-size: 13px; text-anchor: middle; dominant-baseline: central }
}

.rules {
  grid-area: rules;
  padding-inline: 0.4rem;
  color: var(--muted-foreground);
  font-size: 0.87rem;
  line-height: 1.45;

  h2 { margin: 0; color: var(--ink); font-size: 1.05rem }
  p, li { margin: 0.35rem 0 0 }
  ol { margin: 0 0 0.6rem; padding-left: 1.2rem }
  strong { color: var(--ink) }
}
