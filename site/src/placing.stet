// Putting a piece somewhere, and sliding it back onto the lot.
import ./edit_promises { has_only_slid, is_on_the_lot, is_refitted, moves_only }
import ./geometry { Rect, Side }
import ./measures { Measure, limits_of, spare_length, value_of }
import ./pieces { Piece, walls_of }
import ./plan { Building, Lot, Patch, Plan, Shed }

// Gives a piece these walls, even if it then sticks out.
fn placed_exactly(current: Plan, piece: Piece, walls: Rect) -> Plan {
  (x, y, width, depth) = (walls.left, walls.front, walls.width(), walls.depth())
  var changed = current
  match piece {
    :shed => changed.shed = Shed { ..current.shed, x, y, width, depth }
    :building(at) => changed.site.buildings[at] = Building {
      ..current.site.buildings[at],
      x,
      y,
      width,
      depth,
    }
    :patch(at) => changed.needs.patches[at] = Patch {
      ..current.needs.patches[at],
      x,
      y,
      width,
      depth,
    }
  }

  changed
}

// Gives a piece these walls, and slides it back onto the lot if it would stick out.
pub fn slid_onto_lot(current: Plan, piece: Piece, walls: Rect) -> Plan {
  lot = current.site.lot
  placed_exactly(current, piece, slid_between(lot, slid_between(lot, walls, :left), :front))
}

// The shed is only proposed, so it can slide. A building or a patch stays where she measured it.
pub fn slid_only_if_shed(current: Plan, piece: Piece, walls: Rect) -> Plan {
  if piece == :shed { return slid_onto_lot(current, piece, walls) }
  placed_exactly(current, piece, walls)
}

// Slides walls in between this boundary and the opposite one.
fn slid_between(lot: Lot, walls: Rect, side: Side) -> Rect {
  most = max(0, spare_length(lot, walls, side))
  if side.is_flank() {
    walls.shifted(walls.left.clamp(0, most) - walls.left, 0)
  } else {
    walls.shifted(0, walls.front.clamp(0, most) - walls.front)
  }
}

pub fn nudged(current: Plan, piece: Piece, toward: Side, length: Int) -> Plan {
  claim has_only_slid(current, result) and moves_only(current, result, piece, toward)
  claim is_on_the_lot(result, piece)

  // It goes the whole way, or as far as the lot lets it.
  spec ahead = Measure.distance(piece, toward)
  spec limits = limits_of(current, ahead)
  claim value_of(result, ahead)
    == max(limits.least, min(value_of(current, ahead) - length, limits.most))

  slid_onto_lot(current, piece, walls_of(current, piece).moved(toward, length))
}

pub fn with_lot(current: Plan, lot: Lot) -> Plan {
  claim result.site.lot == lot and is_refitted(current, result)

  if lot == current.site.lot { return current }
  (flank, end) = current.shed.nearest_boundaries(current.site.lot)
  across = if flank == :right { lot.width - current.site.lot.width } else { 0 }
  along = if end == :rear { lot.depth - current.site.lot.depth } else { 0 }
  var changed = current
  changed.site.lot = lot
  slid_onto_lot(changed, :shed, current.shed.walls().shifted(across, along))
}
