/* How the page folds for a tablet, a phone and a printer. */
.verdict-strip, .measurements { display: none }

@media screen and (max-width: 84rem) {
  .desk { grid-template-columns: 20.5rem minmax(0, 1fr) 22.5rem }
  .elevations { grid-template-columns: 1fr 1fr; gap: 0.6rem }
}

@media screen and (max-width: 72rem) {
  .desk {
    grid-template:
      "questions plan" auto
      "answer plan" auto
      "answer elevations" auto
      "answer rules" 1fr
      / 23rem minmax(0, 1fr);
  }

  .drawings { display: contents }
  .plan { grid-area: plan }
  .elevations { grid-area: elevations }
}

@media screen and (max-width: 48rem) {
  html { scroll-padding-block: 1rem 4rem }
  .page { padding: 0 0.75rem }
  .masthead { gap: 0.3rem 0.6rem; padding-block: 0.75rem 0.4rem }
  .masthead h1 { font-size: 1.3rem }
  .masthead p { font-size: 0.8rem }
  .emblem { width: 2.4rem; height: 2.4rem; font-size: 1.25rem }
  .desk { grid-template: "plan" "questions" "elevations" "answer" "rules" / minmax(0, 1fr) }
  .plan > svg { height: 25rem }
  .legend { gap: 0.2rem 0.55rem; padding-inline: 0.2rem; font-size: 0.73rem }
  .legend li { gap: 0.25rem }
  .elevation text { font-size: 16px }
  .toasts { --toasts-inset: auto 0.75rem 4rem auto }

  .verdict-strip {
    position: sticky;
    bottom: 0;
    display: flex;
    justify-content: space-between;
    gap: 1rem;
    width: calc(100% + 1.5rem);
    margin: 1rem -0.75rem 0;
    padding: 0.75rem 1rem;
    border-radius: 0;
    background: var(--good);
    color: var(--sheet);

    &.fails { background: var(--bad) }
    &.qualified { background: var(--doubt) }
    strong { white-space: normal; text-align: start }
    span { flex: none; text-decoration: underline }
  }
}

@media print {
  html, body { background: none }
  .page { padding: 0; print-color-adjust: exact }
  .toolbar, .questions, .handles, .picked, #plan-hint, .alternatives :is(button, label) { display: none }
  .desk { grid-template: "drawings answer" auto "measurements answer" auto "rules answer" 1fr / 1fr 1fr }
  .drawings { position: static }
  .plan > svg { height: 24rem }
  .elevations { grid-template-columns: 1fr 1fr; gap: 0.5rem }
  li, figure { break-inside: avoid }

  .measurements {
    grid-area: measurements;
    display: grid;
    gap: 0.6rem;
    padding-inline: 0.4rem;
    font-size: 0.87rem;
    line-height: 1.45;

    h2 { margin: 0; font-size: 1.05rem }
    ul { margin: 0; padding-left: 1.2rem }
    li { margin: 0.35rem 0 0 }
  }
}
