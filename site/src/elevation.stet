// The shed and the height limit, seen from ground level. A view starts `from` the left boundary or
// the front one, and its points are (centimetres from there, centimetres up).
import ./geometry { Side }
import ./plan { Lot, Shed }
import ./zoning { height_at_boundary, height_cap, height_limit_mm, rise_per_metre }

pub type Outline = List<(F64, F64)>

pub fn lot_span(lot: Lot, from: Side) -> Int {
  if from.is_flank() { lot.width } else { lot.depth }
}

// The limit climbs from each boundary to the cap, or to the middle of a narrow lot.
pub fn limit_line(lot: Lot, from: Side) -> Outline {
  span = lot_span(lot, from)
  climb_mm = min((height_cap - height_at_boundary) * 1000 / rise_per_metre, span * 5)
  [0, climb_mm, span * 10 - climb_mm, span * 10].map(at => {
    (F64(at) / 10.0, F64(height_limit_mm(min(at, span * 10 - at))) / 10.0)
  })
}

// Where the two walls stand.
pub fn wall_ends(shed: Shed, from: Side) -> (F64, F64) {
  start = if from.is_flank() { shed.x } else { shed.y }
  (F64(start), F64(start + shed.span(from)))
}

// The top of the roof, from one edge to the other.
pub fn skyline(shed: Shed, from: Side) -> Outline {
  ((start, end), overhang) = (wall_ends(shed, from), F64(shed.roof.overhang))
  (eaves, peak) = (F64(shed.roof.eaves), F64(shed.roof.height(:peak)))
  peak_start = start + F64(shed.inset_mm(:peak, from)) / 10.0
  peak_end = end - F64(shed.inset_mm(:peak, from.opposite())) / 10.0

  var points = Outline()
  if peak_start > start - overhang { points.push((start - overhang, eaves)) }
  points.push((peak_start, peak))
  if peak_end > peak_start { points.push((peak_end, peak)) }
  if peak_end < end + overhang { points.push((end + overhang, eaves)) }
  points
}

// Whether the roof's slope faces the viewer, so that it's seen as a band.
pub fn shows_slope(shed: Shed, from: Side) -> Bool {
  match shed.roof.shape {
    :flat => false
    :gable => shed.roof.facing.is_flank() == from.is_flank()
    :lean_to => shed.roof.facing == if from == :left { Side.rear } else { Side.left }
  }
}

// The walls, up to where they meet the roof.
pub fn body(shed: Shed, from: Side) -> Outline {
  ((start, end), top) = (wall_ends(shed, from), skyline(shed, from))
  [(start, 0.0), (start, height_at(top, start))]
    + top.filter(((at, _)) => start < at < end)
    + [(end, height_at(top, end)), (end, 0.0)]
}

// Up one wall, out round the overhangs and down the other wall, in a single line.
pub fn outline(shed: Shed, from: Side) -> Outline {
  ((start, end), top) = (wall_ends(shed, from), skyline(shed, from))
  [(start, 0.0), (start, height_at(top, start))] + top + [(end, height_at(top, end)), (end, 0.0)]
}

fn height_at(line: Outline, at: F64) -> F64 {
  next =
    line[1..].find_where(((position, _)) => position >= at) else panic("walls are under the roof")
  ((x0, y0), (x1, y1)) = (line[next], line[next + 1])
  y0 + (y1 - y0) * (at - x0) / (x1 - x0)
}
