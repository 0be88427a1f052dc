/* The plan from above, and the parts that the drawings share. */
:root {
  --neighbours: light-dark(#ece8d8, #262a22);
  --lawn: light-dark(#b9d79b, #3f6238);
  --low-ground: light-dark(#f3e3a4, #5f5628);
  --kept-clear: light-dark(#dfe6c9, #30392b);
  --hatch: light-dark(#b5c299, #46523e);
  --timber: light-dark(#3d8a5a, #4fa06e);
  --timber-failing: light-dark(#d2603c, #d0694a);
  --timber-qualified: light-dark(#b9831f, #c08f33);
  --off-lot: light-dark(#f7c873, #7a5717);
  --patch: light-dark(#8a3f8f, #e0a6e4);
  --patch-wash: light-dark(#f6e6f4, #412c45);
}

.plan > svg {
  height: clamp(30rem, 100dvh - 25.5rem, 46rem);
  background: var(--neighbours);
}

.pavement { fill: light-dark(#dcd7c9, #363832) }
.road { fill: light-dark(#74776f, #141512) }
.road-line { stroke: #e9e5d6; stroke-width: 1.5; stroke-dasharray: 14 14; opacity: 0.6 }

.plan .street-name {
  fill: #fff;
  font-size: 12px;
  letter-spacing: 0.16em;
  text-transform: uppercase;
}

#hatch line { stroke: var(--hatch); stroke-width: 1.2 }
.setback-band { fill: var(--kept-clear) }
.height-band { fill: var(--low-ground); background: var(--low-ground) }
.open-ground { fill: var(--lawn); background: var(--lawn) }
.no-room { fill: var(--patch-wash) }
.boundary { fill: none; stroke: light-dark(#6d5b3e, #b5a37f); stroke-width: 2.5 }

.building {
  .roof { fill: light-dark(#a9adb2, #6b7179); fill-opacity: 0.8; stroke: light-dark(#5d636b, #a7adb5) }
  .walls, .counted { fill: light-dark(#d9dbdc, #4b5057); stroke: light-dark(#7c828a, #8d939b) }
  text { font-weight: 600 }
  &.sticks-out .walls { fill: var(--off-lot); stroke: var(--doubt); stroke-width: 4; stroke-dasharray: 7 4 }
}

/* A patch is hers and not the city's, so it has a colour of its own, and dots for hatching. */
#dots circle { fill: var(--patch); opacity: 0.55 }
.patch .ground { fill: var(--patch-wash); fill-opacity: 0.6 }
.patch:focus-visible .ground { stroke: var(--ink); stroke-width: 5 }

.patch-edge {
  pointer-events: none;

  rect { fill: none; stroke: var(--patch); stroke-width: 1.8 }
  .halo { stroke: var(--sheet); stroke-width: 3.5; opacity: 0.8 }

  text {
    fill: var(--patch);
    stroke: var(--sheet);
    stroke-width: 3.5;
    stroke-linejoin: round;
    paint-order: stroke;
    font-size: 12px;
    font-style: italic;
    font-weight: 600;
  }
}

.shed {
  --tone: var(--timber);

  &.fails { --tone: var(--timber-failing) }
  &.qualified { --tone: var(--timber-qualified) }
  .roof { fill: var(--tone); fill-opacity: 0.92; stroke: color-mix(in srgb, var(--tone), black 45%); stroke-width: 1.5 }
  .shade { fill: black; opacity: 0.17 }
  .shade.faint { opacity: 0.07 }
  .walls { fill: none; stroke: white; stroke-dasharray: 3 3; opacity: 0.85 }
  .peak { stroke: color-mix(in srgb, var(--tone), black 55%); stroke-width: 3 }
}

.plate { fill: var(--sheet); stroke: var(--rule) }
figure .plate-words { font-weight: 600; font-variant-numeric: tabular-nums }

.shed-name { pointer-events: none }

.dimension {
  pointer-events: none;

  line { stroke: var(--ink); stroke-width: 1.3 }
  &.fails line { stroke: var(--bad); stroke-width: 2 }
  &.fails .plate { fill: var(--bad); stroke: none }
  &.fails .plate-words { fill: var(--sheet) }
}

.lot-size {
  line { stroke: var(--muted-foreground); stroke-width: 1 }
  .plate-words { font-weight: 400 }
}

.legend {
  display: flex;
  flex-wrap: wrap;
  justify-content: center;
  gap: 0.2rem 1.1rem;
  margin: 0;
  padding: 0.55rem 0.75rem;
  font-size: 0.82rem;
  list-style: none;

  li { display: flex; align-items: center; gap: 0.4rem; margin: 0 }
}

.swatch { width: 0.9rem; height: 0.9rem; border: 1px solid var(--hatch); border-radius: 3px }

.swatch.setback-band {
  background: repeating-linear-gradient(135deg, var(--kept-clear) 0 3px, var(--hatch) 3px 4px);
}

.swatch.own-patch {
  border-color: var(--patch);
  background: radial-gradient(var(--patch) 25%, var(--patch-wash) 30%) 0 0 / 4px 4px;
}

.swatch.off-lot { border: 2px dashed var(--doubt); background: var(--off-lot) }

.outline, .outline-halo { fill: none; pointer-events: none; stroke-linejoin: round }
.outline-halo { stroke: var(--sheet); stroke-width: 4; opacity: 0.8 }
.outline { fill: var(--idea); fill-opacity: 0.14; stroke: var(--idea); stroke-width: 2.2; stroke-dasharray: 6 4 }

.building, .shed, .patch {
  cursor: grab;
  outline: none;

  &:active { cursor: grabbing }
  &:focus-visible .roof, &.sticks-out:focus-visible .walls { stroke: var(--ink); stroke-width: 3 }
}

.picked {
  pointer-events: none;

  rect { fill: none; stroke: var(--ink); stroke-width: 4; stroke-linejoin: round }
  .halo { stroke: var(--sheet); stroke-width: 9 }
}

.reach { fill: transparent }
.knob { fill: var(--sheet); stroke: var(--ink); stroke-width: 1.5 }
.handle { cursor: nesw-resize }
.handle:is([data-corner="rear-left"], [data-corner="front-right"]) { cursor: nwse-resize }
.handles.tiny { visibility: hidden }

#plan-hint {
  margin: 0.5rem 0.75rem -0.3rem;
  color: var(--muted-foreground);
  font-size: 0.82rem;
  text-align: center;
}

.touch-only { display: none }

@media (any-pointer: coarse) {
  .touch-only { display: inline }
  .no-touch { display: none }
}
