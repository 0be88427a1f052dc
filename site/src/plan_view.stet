// The plan of the lot, from above.
import ./alternatives
import ./frame { Area, Frame, Point }
import ./geometry { Side }
import ./ground_view { Lawn, Streets }
import ./guide
import ./hand { Surface }
import ./patches_view { PatchEdges }
import ./picking
import ./pieces_view { Handles, PickMark, Pieces }
import ./plan { Plan }
import ./ruling { sticks_out }
import ./shapes { Dimension, Rectangle, Tag, halfway }
import ./state
import ./units { metres, size }
import ./zoning

pub view PlanDrawing() {
  live frame = Frame.around(state.shown)

  <figure class="plan">
    <Surface frame={@frame} role="group" aria-label="Plan of the lot">
      <pattern
        id="hatch"
        width="7"
        height="7"
        patternUnits="userSpaceOnUse"
        patternTransform="rotate(45)"
      >
        <line x1="1" y1="0" x2="1" y2="7"/>
      </pattern>
      <pattern id="dots" width="7" height="7" patternUnits="userSpaceOnUse">
        <circle cx="3.5" cy="3.5" r="1.1"/>
      </pattern>
      <Streets lot={state.shown.site.lot} frame={@frame}/>
      <Lawn current={state.shown} frame={@frame}/>
      <Pieces frame={@frame}/>
      if alternatives.outlined is some(suggestion) {
        <Rectangle class="outline-halo" area={@frame.area(suggestion.shed.roof_outline())}/>
        <Rectangle class="outline" area={@frame.area(suggestion.shed.roof_outline())}/>
      }
      <PatchEdges needs={state.shown.needs} frame={@frame} taken={taken(state.shown, @frame)}/>
      if picking.picked is some(piece) { <PickMark piece={piece} frame={@frame}/> }
      <ShedName current={state.shown} frame={@frame}/>
      <LotSize current={state.shown} frame={@frame}/>
      <ShedDistances current={state.shown} frame={@frame}/>
      <Handles piece={guide.chosen} frame={@frame}/>
    </Surface>
    <figcaption>
      <p id="plan-hint">
        <span class="no-touch">"Drag anything to move it, or a corner to resize it."</span>
        <span class="touch-only">"Tap a piece first. Then drag it, or a corner to resize it."</span>
        <span class="wide-only">" Arrow keys work too."</span>
      </p>
      <ul class="legend">
        <li><span class="swatch open-ground"></span>"Room for these walls"</li>
        <li><span class="swatch height-band"></span>"Needs a lower roof"</li>
        <li><span class="swatch setback-band"></span>"Keep clear"</li>
        if not state.shown.needs.patches.is_empty() {
          <li><span class="swatch own-patch"></span>"Your patches"</li>
        }
        if state.shown.site.buildings.any(it => sticks_out(state.shown.site.lot, it)) {
          <li><span class="swatch off-lot"></span>"Off the lot, and not counted"</li>
        }
      </ul>
    </figcaption>
  </figure>
}

view ShedName(current: Plan, frame: Frame) {
  words = "Shed {size(current.shed.width, current.shed.depth)}"

  <Tag class="shed-name" at={shed_name_place(current, frame).middle()} words={words}/>
}

// The name goes on the side that's toward the middle of the lot.
fn shed_name_place(current: Plan, frame: Frame) -> Area {
  roof = frame.area(current.shed.roof_outline())
  end = current.shed.nearer_boundary(current.site.lot, :front)
  y = if end == :rear { roof.y + roof.height + 22.0 } else { roof.y - 22.0 }
  Area.around(Point { x: roof.middle().x.clamp(70.0, frame.width - 70.0), y }, 140.0, 20.0)
}

// Where a patch's name would be hidden, or mistaken for a roof's.
fn taken(current: Plan, frame: Frame) -> List<Area> {
  roofs = current.site.roof_outlines() + [current.shed.roof_outline()]
  roofs.map(it => frame.area(it)) + [shed_name_place(current, frame)]
}

// These go along the boundaries that are further from the shed, out of the way of its own labels,
// and clear of any building that sticks out.
view LotSize(current: Plan, frame: Frame) {
  lot = current.site.lot
  (near, far) = (frame.point(0, 0), frame.point(lot.width, lot.depth))
  (flank, end) = current.shed.nearest_boundaries(lot)
  y = if end == :front { frame.far_corner.y - 15.0 } else { near.y + 15.0 }
  x = if flank == :left { frame.far_corner.x + 15.0 } else { near.x - 15.0 }
  (left, right) = (Point { x: near.x, y }, Point { x: far.x, y })

  <Dimension
    class="dimension lot-size"
    from={left}
    to={right}
    label_at={halfway(left, right)}
    words={metres(lot.width)}
  />
  <g transform="translate({x} {near.y}) rotate(-90)">
    (front, rear) = (Point { x: 0.0, y: 0.0 }, Point { x: near.y - far.y, y: 0.0 })
    <Dimension
      class="dimension lot-size"
      from={front}
      to={rear}
      label_at={halfway(front, rear)}
      words={metres(lot.depth)}
    />
  </g>
}

// The distances to the two nearest boundaries are drawn, and any other that's too short.
view ShedDistances(current: Plan, frame: Frame) {
  (lot, shed) = (current.site.lot, current.shed)
  (flank, end) = shed.nearest_boundaries(lot)

  for side in Side.all {
    is_kept = zoning.keeps_setback(lot, shed, side)
    if is_kept and side != flank and side != end { continue }
    (wall, boundary) = distance_line(current, frame, side)
    <Dimension
      class="dimension distance"
      class.fails={not is_kept}
      data-side={side.name}
      from={wall}
      to={boundary}
      label_at={label_place(wall, boundary, side)}
      words={metres(zoning.wall_distance(lot, shed, side))}
    />
  }
}

fn distance_line(current: Plan, frame: Frame, side: Side) -> (Point, Point) {
  (lot, walls) = (current.site.lot, current.shed.walls())
  (x, y) = ((walls.left + walls.right) / 2, (walls.front + walls.rear) / 2)
  match side {
    :left => (frame.point(walls.left, y), frame.point(0, y))
    :right => (frame.point(walls.right, y), frame.point(lot.width, y))
    :front => (frame.point(x, walls.front), frame.point(x, 0))
    :rear => (frame.point(x, walls.rear), frame.point(x, lot.depth))
  }
}

// A label that won't fit on its line goes just outside the lot.
fn label_place(wall: Point, boundary: Point, side: Side) -> Point {
  length = (wall.x - boundary.x).abs() + (wall.y - boundary.y).abs()
  if length > (if side.is_flank() { 76.0 } else { 44.0 }) { return halfway(wall, boundary) }
  match side {
    :left => Point { ..boundary, x: boundary.x - 32.0 }
    :right => Point { ..boundary, x: boundary.x + 32.0 }
    :front => Point { ..boundary, y: boundary.y + 16.0 }
    :rear => Point { ..boundary, y: boundary.y - 16.0 }
  }
}
