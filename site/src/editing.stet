// The changes that can be made to a plan, by typing a measurement or by dragging.
import ./geometry { Rect, Side }
import ./measures {
  Least, Measure, allows, is_blank, is_on, least_range, limits_of, piece_of, spare_length,
  typed_for, value_of,
}
import ./pieces { Piece, pieces, walls_of }
import ./plan { Building, Lot, Patch, Plan, Roof, Shed }

pub fn with_value(current: Plan, measure: Measure, value: Int) -> Plan {
  require is_on(current, measure) and allows(current, measure, value)
  claim never panics

  // The plan that's judged has what she typed.
  claim value_of(result, measure) == value and not is_blank(result, measure)
  claim if value == value_of(current, measure) and not is_blank(current, measure) {
    result == current
  }

  claim if measure is :lot_width | :lot_depth { is_refitted(current, result) }

  // Nothing that's typed about the lot or the shed moves or resizes what's already built.
  claim result.site.buildings == current.site.buildings or piece_of(measure) is some(:building(_))

  // Nor does it change a need, and a need changes nothing that the city's rules look at.
  claim if measure is :least(_) or piece_of(measure) is some(:patch(_)) {
    result.site == current.site and result.shed == current.shed
  } else {
    result.needs == current.needs
  }

  // No other size changes, except that eaves can push the peak up.
  claim has_the_same_things(current, result)
  claim every other: Measure {
    if other != measure and other is not :distance(_, _) and is_on(current, other) {
      was = value_of(current, other)
      value_of(result, other)
        == if (measure, other) == (:eaves, :peak) { max(was, value) } else { was }
    }
  }

  // Only the piece that's measured may move, and only in the direction that's measured.
  claim match measure {
    :lot_width | :lot_depth => true
    :width(piece) | :distance(piece, :left | :right) => moves_only(current, result, piece, :left)
    :depth(piece) | :distance(piece, :front | :rear) => moves_only(current, result, piece, :front)
    :building_overhang(_) | :shed_overhang | :eaves | :peak | :least(_) => every it in pieces(
      current
    ) {
      walls_of(result, it) == walls_of(current, it)
    }
  }

  // A building or a patch stays where she measured it, whatever size she gives it.
  claim if measure is :width(_) | :depth(_) { stays_where_measured(current, result) }

  // Even a building or a patch that sticks out is never moved the other way.
  claim match measure {
    :width(:building(at)) | :distance(:building(at), :left | :right) =>
      result.site.buildings[at].y == current.site.buildings[at].y
    :depth(:building(at)) | :distance(:building(at), :front | :rear) =>
      result.site.buildings[at].x == current.site.buildings[at].x
    :width(:patch(at)) | :distance(:patch(at), :left | :right) =>
      result.needs.patches[at].y == current.needs.patches[at].y
    :depth(:patch(at)) | :distance(:patch(at), :front | :rear) =>
      result.needs.patches[at].x == current.needs.patches[at].x
    else => true
  }

  // A shed that changes size keeps its distance from the nearer boundary, if there's room.
  claim if measure == :width(:shed) {
    keeps_distance(current, result, current.shed.nearer_boundary(current.site.lot, :left))
  }

  claim if measure == :depth(:shed) {
    keeps_distance(current, result, current.shed.nearer_boundary(current.site.lot, :front))
  }

  if value == value_of(current, measure) and not is_blank(current, measure) { return current }
  (lot, roof) = (current.site.lot, current.shed.roof)
  match measure {
    :lot_width => with_lot(current, Lot { ..lot, width: value })
    :lot_depth => with_lot(current, Lot { ..lot, depth: value })
    :width(piece) => with_length(current, piece, :left, value)
    :depth(piece) => with_length(current, piece, :front, value)
    :distance(piece, side) => {
      walls = walls_of(current, piece).moved(side, value_of(current, measure) - value)
      remeasured(current, piece, walls)
    }
    :shed_overhang => with_roof(current, Roof { ..roof, overhang: value })
    :building_overhang(index) => {
      var changed = current
      changed.site.buildings[index].overhang = value
      changed
    }
    :eaves => with_roof(current, Roof { ..roof, eaves: value, peak: max(roof.peak, value) })
    :peak => with_roof(current, Roof { ..roof, peak: value })
    :least(least) => with_least(current, least, value)
  }
}

// None clears the need.
pub fn with_least(current: Plan, least: Least, value: Int?) -> Plan {
  require value is not some(length) or least_range(least).0 <= length <= least_range(least).1
  claim result.site == current.site and result.shed == current.shed
  claim result.needs.patches == current.needs.patches
  claim every other: Least {
    typed_for(result.needs, other)
      == if other == least { value } else { typed_for(current.needs, other) }
  }

  var changed = current
  match least {
    :length => changed.needs.length = value
    :breadth => changed.needs.breadth = value
    :height(:eaves) => changed.needs.eaves = value
    :height(:peak) => changed.needs.peak = value
  }

  changed
}

spec fn fits(current: Plan, piece: Piece, side: Side) -> Bool {
  (walls, lot) = (walls_of(current, piece), current.site.lot)
  if side is :left | :right { walls.width() <= lot.width } else { walls.depth() <= lot.depth }
}

// The piece may have moved toward this side or away from it. One that was sticking out the other
// way may also have been pulled onto the lot.
spec fn moves_only(before: Plan, after: Plan, piece: Piece, side: Side) -> Bool {
  crosswise = Measure.distance(piece, side.turned())
  leaves_the_others(before, after, piece)
    and (value_of(after, crosswise) == value_of(before, crosswise)
      or not limits_of(before, crosswise).allow(value_of(before, crosswise)))
}

pub spec fn stays_where_measured(before: Plan, after: Plan) -> Bool {
  after.site.buildings.size == before.site.buildings.size
    and (every at, it in after.site.buildings {
      it.x == before.site.buildings[at].x and it.y == before.site.buildings[at].y
    })
    and after.needs.patches.size == before.needs.patches.size
    and every at, it in after.needs.patches {
      it.x == before.needs.patches[at].x and it.y == before.needs.patches[at].y
    }
}

pub spec fn leaves_the_others(before: Plan, after: Plan, piece: Piece) -> Bool {
  after.site.lot == before.site.lot
    and (piece == :shed or after.shed == before.shed)
    and after.site.buildings.size == before.site.buildings.size
    and (every at, it in after.site.buildings {
      piece == :building(at) or it == before.site.buildings[at]
    })
    and has_the_same_leasts(before, after)
    and after.needs.patches.size == before.needs.patches.size
    and every at, it in after.needs.patches {
      piece == :patch(at) or it == before.needs.patches[at]
    }
}

spec fn has_the_same_leasts(before: Plan, after: Plan) -> Bool {
  every least: Least {
    typed_for(after.needs, least) == typed_for(before.needs, least)
  }
}

spec fn has_the_same_things(before: Plan, after: Plan) -> Bool {
  (lot, roof) = (after.site.lot, after.shed.roof)
  lot == Lot { ..before.site.lot, width: lot.width, depth: lot.depth }
    and roof.shape == before.shed.roof.shape
    and roof.facing == before.shed.roof.facing
    and after.site.buildings.size == before.site.buildings.size
    and (every at, it in after.site.buildings { it.kind == before.site.buildings[at].kind })
    and after.needs.patches.size == before.needs.patches.size
    and every at, it in after.needs.patches { it.kind == before.needs.patches[at].kind }
}

pub fn with_roof(current: Plan, roof: Roof) -> Plan {
  Plan { ..current, shed: Shed { ..current.shed, roof } }
}

pub fn with_shed(current: Plan, shed: Shed) -> Plan {
  with_walls(Plan { ..current, shed }, :shed, shed.walls())
}

// Gives a piece these walls, and slides it back onto the lot if it would stick out.
pub fn with_walls(current: Plan, piece: Piece, walls: Rect) -> Plan {
  lot = current.site.lot
  placed(current, piece, slid_onto(lot, slid_onto(lot, walls, :left), :front))
}

// As with_walls, but a building or a patch stays where she measured it, even if it sticks out.
fn remeasured(current: Plan, piece: Piece, walls: Rect) -> Plan {
  if piece == :shed { with_walls(current, piece, walls) } else { placed(current, piece, walls) }
}

// Slides walls in between this boundary and the opposite one.
fn slid_onto(lot: Lot, walls: Rect, side: Side) -> Rect {
  most = max(0, spare_length(lot, walls, side))
  if side.is_flank() {
    walls.shifted(walls.left.clamp(0, most) - walls.left, 0)
  } else {
    walls.shifted(0, walls.front.clamp(0, most) - walls.front)
  }
}

fn placed(current: Plan, piece: Piece, walls: Rect) -> Plan {
  (x, y, width, depth) = (walls.left, walls.front, walls.width(), walls.depth())
  var changed = current
  match piece {
    :shed => changed.shed = Shed { ..current.shed, x, y, width, depth }
    :building(at) => changed.site.buildings[at] = Building {
      ..current.site.buildings[at],
      x,
      y,
      width,
      depth,
    }
    :patch(at) => changed.needs.patches[at] = Patch {
      ..current.needs.patches[at],
      x,
      y,
      width,
      depth,
    }
  }

  changed
}

pub fn nudged(current: Plan, piece: Piece, toward: Side, length: Int) -> Plan {
  claim has_only_slid(current, result) and moves_only(current, result, piece, toward)
  claim is_on_the_lot(result, piece)

  // It goes the whole way, or as far as the lot lets it.
  spec ahead = Measure.distance(piece, toward)
  spec limits = limits_of(current, ahead)
  claim value_of(result, ahead)
    == max(limits.least, min(value_of(current, ahead) - length, limits.most))

  with_walls(current, piece, walls_of(current, piece).moved(toward, length))
}

// A building or a patch is measured from the left and the front. The shed is thought of as standing
// so far from the boundaries that are nearest, so those are the distances that it keeps when a size
// changes.
fn anchors(current: Plan, piece: Piece) -> (Side, Side) {
  if piece != :shed { return (:left, :front) }
  current.shed.nearest_boundaries(current.site.lot)
}

// Sets the length from a piece's wall on this side to the one opposite.
fn with_length(current: Plan, piece: Piece, side: Side, length: Int) -> Plan {
  (walls, (flank, end)) = (walls_of(current, piece), anchors(current, piece))
  (width, depth) = if side.is_flank() { (length, walls.depth()) } else { (walls.width(), length) }
  left = if flank == :left { walls.left } else { walls.right - width }
  front = if end == :front { walls.front } else { walls.rear - depth }
  remeasured(current, piece, Rect { left, right: left + width, front, rear: front + depth })
}

pub fn with_lot(current: Plan, lot: Lot) -> Plan {
  claim result.site.lot == lot and is_refitted(current, result)

  if lot == current.site.lot { return current }
  (flank, end) = anchors(current, :shed)
  across = if flank == :right { lot.width - current.site.lot.width } else { 0 }
  along = if end == :rear { lot.depth - current.site.lot.depth } else { 0 }
  var changed = current
  changed.site.lot = lot
  with_walls(changed, :shed, current.shed.walls().shifted(across, along))
}

// On a lot of a new size, the buildings and patches stay where they were measured, even if they
// stick out. The shed ends up on the lot if it fits, and keeps its distances from its nearest
// boundaries if there's room.
spec fn is_refitted(before: Plan, after: Plan) -> Bool {
  if after.site.lot == before.site.lot { return after == before }
  after.site.buildings == before.site.buildings
    and after.needs == before.needs
    and has_only_slid(before, after)
    and is_on_the_lot(after, :shed)
    and keeps_distance(before, after, before.shed.nearer_boundary(before.site.lot, :left))
    and keeps_distance(before, after, before.shed.nearer_boundary(before.site.lot, :front))
}

pub spec fn is_on_the_lot(current: Plan, piece: Piece) -> Bool {
  current.site.lot.bounds().encloses(walls_of(current, piece))
    or not (fits(current, piece, :left) and fits(current, piece, :front))
}

spec fn keeps_distance(before: Plan, after: Plan, side: Side) -> Bool {
  distance = value_of(before, :distance(:shed, side))
  value_of(after, :distance(:shed, side)) == distance
    or not (fits(after, :shed, side) and limits_of(after, :distance(:shed, side)).allow(distance))
}

pub spec fn has_only_slid(before: Plan, after: Plan) -> Bool {
  after.shed == Shed { ..before.shed, x: after.shed.x, y: after.shed.y }
    and after.site.buildings.size == before.site.buildings.size
    and (every at, it in after.site.buildings {
      it == Building { ..before.site.buildings[at], x: it.x, y: it.y }
    })
    and after.needs.patches.size == before.needs.patches.size
    and every at, it in after.needs.patches {
      it == Patch { ..before.needs.patches[at], x: it.x, y: it.y }
    }
}

pub fn with_street(current: Plan, side: Side, has_street: Bool) -> Plan {
  claim every other: Side {
    result.site.lot.has_street(other)
      == if other == side and side != :front {
        has_street
      } else {
        current.site.lot.has_street(other)
      }
  }

  claim result.shed == current.shed and result.site.buildings == current.site.buildings
  claim result.site.lot.bounds() == current.site.lot.bounds() and result.needs == current.needs

  var changed = current
  match side {
    :left => changed.site.lot.has_left_street = has_street
    :right => changed.site.lot.has_right_street = has_street
    :rear => changed.site.lot.has_rear_street = has_street
    :front => {}
  }

  changed
}
