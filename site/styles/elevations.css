/* The two views from the ground. Their shapes are in centimetres, so strokes mustn't scale. */
.elevations {
  display: grid;
  grid-template-columns: repeat(auto-fit, minmax(13rem, 1fr));
  gap: 1.1rem;
}

.elevation {
  > svg { background: light-dark(#f3f6f4, #1d2225) }
  :is(polygon, polyline, rect) { vector-effect: non-scaling-stroke; stroke-linejoin: round }

  .earth { fill: var(--kept-clear) }
  .allowed { fill: var(--lawn); opacity: 0.4 }
  .limit { fill: none; stroke: var(--good); stroke-width: 2 }
  .fence { fill: light-dark(#6d5b3e, #b5a37f) }
  .boards { fill: light-dark(#dcb988, #9a7a4e); stroke: light-dark(#7a5c33, #5d472a) }
  .window { fill: light-dark(#e7f2f5, #33454d); stroke: light-dark(#7a5c33, #5d472a) }
  .slope { fill: light-dark(#77706a, #6f6a65) }
  .skyline { fill: none; stroke: light-dark(#4a4540, #c5beb5); stroke-width: 3 }
  .outline { fill: none }

  .too-high {
    :is(.boards, .slope) { fill: var(--timber-failing); stroke: none }
    .skyline { stroke: var(--bad) }
  }

  .boundary-name { text-anchor: end }
  .boundary-name.first { text-anchor: start }

  figcaption {
    display: flex;
    flex-wrap: wrap;
    justify-content: space-between;
    gap: 0 0.5rem;
    padding: 0.45rem 0.75rem;
    color: var(--ink);
    font-size: 0.82rem;
  }

  .key { color: var(--muted-foreground) }

  .key::before {
    content: "";
    display: inline-block;
    width: 0.9rem;
    margin: 0 0.3rem 0.25em 0;
    border-top: 2px solid var(--good);
  }
}
