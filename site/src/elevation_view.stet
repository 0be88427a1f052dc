// Two views from the ground, which show the roof against the height limit.
import ./alternatives
import ./elevation { Outline, body, limit_line, lot_span, outline, shows_slope, skyline, wall_ends }
import ./frame { Point }
import ./geometry { Side }
import ./plan { Plan, Shed }
import ./shapes { Tag }
import ./state
import ./units { metres }
import ./wording { boundary_name }
import ./zoning

const canvas_width = 300.0
const canvas_height = 200.0
const ground_y = 176.0

// How many centimetres are shown beyond a boundary, and above the limit or the roof.
const beyond = 70.0
const headroom = 85

// `start` is the place on the lot that's at the drawing's left edge.
data Camera { start: F64, scale: F64 }

// The boundary that's nearer to the shed is kept in view, unless the shed would then be cut off.
fn Camera.facing(current: Plan, from: Side) -> Camera {
  shed = current.shed
  tallest = F64(max(shed.roof.height(:peak), zoning.height_cap) + headroom)
  widest = F64(max(shed.width, shed.depth) + 2 * shed.roof.overhang) + 4.0 * beyond
  scale = min(ground_y / tallest, canvas_width / widest)
  in_view = canvas_width / scale

  (near, far) = wall_ends(shed, from)
  lot_end = F64(lot_span(current.site.lot, from))
  nearer = shed.nearer_boundary(current.site.lot, from)
  wanted = if nearer == from { -beyond } else { lot_end + beyond - in_view }
  fits = wanted <= near - beyond and far + beyond <= wanted + in_view
  Camera { start: if fits { wanted } else { (near + far - in_view) / 2.0 }, scale }
}

fn Camera.point(self, at: F64, height: F64) -> Point {
  Point { x: (at - @start) * @scale, y: ground_y - height * @scale }
}

// The shapes are drawn in centimetres, under this.
fn Camera.transform(self) -> Text {
  "translate({-@start * @scale} {ground_y}) scale({@scale} {-@scale})"
}

fn points(line: Outline) -> Text { line.map(((at, height)) => "{at},{height}").join(" ") }

// The sky over the limit, and for some way over the neighbours.
fn above(limit: Outline) -> Outline {
  (first, last, reach) = (limit[0], limit[limit.size - 1], 1000.0)
  [(-reach, reach), (-reach, first.1)] + limit + [(last.0 + reach, last.1), (last.0 + reach, reach)]
}

pub view Elevations() {
  <div class="elevations">
    <Elevation from={:left} caption="Seen from the front"/>
    <Elevation from={:front} caption="Seen from the right"/>
  </div>
}

view Elevation(from: Side, caption: Str) {
  (lot, shed) = (state.shown.site.lot, state.shown.shed)
  (camera, limit) = (Camera.facing(state.shown, from), limit_line(lot, from))
  span = F64(lot_span(lot, from))

  <figure class="elevation" data-from={from.name}>
    <svg
      viewBox="0 0 {canvas_width} {canvas_height}"
      role="img"
      aria-label="{caption}: the roof and the height limit"
    >
      <rect class="earth" y={ground_y} width="100%" height="100%"/>
      <g transform={camera.transform()}>
        <clipPath id="over-limit-{from.name}">
          <polygon points={points(above(limit))}/>
        </clipPath>
        <polygon class="allowed" points={points([(0.0, 0.0)] + limit + [(span, 0.0)])}/>
        <ShedSide shed={shed} from={from}/>
        <g
          class="too-high"
          clip-path={if from == :left { "url(#over-limit-left)" } else { "url(#over-limit-front)" }}
        >
          <ShedSide shed={shed} from={from}/>
        </g>
        <polyline class="limit" points={points(limit)}/>
        if alternatives.outlined is some(suggestion) {
          <polyline class="outline" points={points(outline(suggestion.shed, from))}/>
        }
      </g>
      <Boundary side={from} foot={camera.point(0.0, 0.0)} scale={camera.scale}/>
      <Boundary side={from.opposite()} foot={camera.point(span, 0.0)} scale={camera.scale}/>
      <PeakLabel shed={shed} from={from} camera={camera}/>
    </svg>
    <figcaption>{caption} <span class="key">"height limit"</span></figcaption>
  </figure>
}

view ShedSide(shed: Shed, from: Side) {
  top = skyline(shed, from)
  (start, end) = wall_ends(shed, from)
  eaves = F64(shed.roof.eaves)

  <polygon class="boards" points={points(body(shed, from))}/>
  <rect
    class="window"
    x={start + (end - start) * 0.2}
    y="85"
    width={(end - start) * 0.6}
    height="75"
  />
  if shows_slope(shed, from) {
    <rect
      class="slope"
      x={top[0].0}
      y={eaves}
      width={top[1].0 - top[0].0}
      height={top[0].1 - eaves}
    />
  }
  <polyline class="skyline" points={points(top)}/>
}

// A fence is drawn as a post of the usual height, and a street as a stretch of road.
view Boundary(side: Side, foot: Point, scale: F64) {
  if not (0.0 <= foot.x <= canvas_width) { return }

  lot = state.shown.site.lot
  is_first = side is :left | :front

  if lot.has_street(side) {
    <rect
      class="road"
      x={if is_first { foot.x - canvas_width } else { foot.x }}
      y={ground_y}
      width={canvas_width}
      height="7"
    />
  } else {
    <rect
      class="fence"
      x={foot.x - 2.0}
      y={foot.y - 180.0 * scale}
      width="4"
      height={180.0 * scale}
    />
  }
  <text class="boundary-name" class.first={is_first} x={foot.x} y={ground_y + 14.0}>
    {boundary_name(lot, side)}
  </text>
}

view PeakLabel(shed: Shed, from: Side, camera: Camera) {
  height = shed.roof.height(:peak)
  top = skyline(shed, from).filter(((_, up)) => up == F64(height))
  middle = camera.point((top[0].0 + top[top.size - 1].0) / 2.0, F64(height))

  <Tag
    class="peak-height"
    at={Point { x: middle.x.clamp(30.0, canvas_width - 30.0), y: middle.y - 15.0 }}
    words={metres(height)}
  />
}
