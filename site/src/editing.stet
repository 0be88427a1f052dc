// What a typed measurement does to a plan.
import ./edit_promises {
  changes_no_other_size, has_the_same_things, keeps_to_its_own_part, moves_only_what_it_may,
}
import ./geometry { Rect, Side }
import ./measures { Least, Measure, allows, is_blank, is_on, least_range, typed_for, value_of }
import ./pieces { Piece, walls_of }
import ./placing { slid_only_if_shed, with_lot }
import ./plan { Lot, Plan, Roof, Shed }

pub fn with_value(current: Plan, measure: Measure, value: Int) -> Plan {
  require is_on(current, measure) and allows(current, measure, value)
  claim never panics

  // The plan that's judged has what she typed.
  claim value_of(result, measure) == value and not is_blank(result, measure)
  claim if value == value_of(current, measure) and not is_blank(current, measure) {
    result == current
  }

  claim keeps_to_its_own_part(current, result, measure) and has_the_same_things(current, result)
  claim changes_no_other_size(current, result, measure, value)
  claim moves_only_what_it_may(current, result, measure)

  if value == value_of(current, measure) and not is_blank(current, measure) { return current }
  (lot, roof) = (current.site.lot, current.shed.roof)
  match measure {
    :lot_width => with_lot(current, Lot { ..lot, width: value })
    :lot_depth => with_lot(current, Lot { ..lot, depth: value })
    :width(piece) => with_length(current, piece, :left, value)
    :depth(piece) => with_length(current, piece, :front, value)
    :distance(piece, side) => {
      walls = walls_of(current, piece).moved(side, value_of(current, measure) - value)
      slid_only_if_shed(current, piece, walls)
    }
    :shed_overhang => with_roof(current, Roof { ..roof, overhang: value })
    :building_overhang(index) => {
      var changed = current
      changed.site.buildings[index].overhang = value
      changed
    }
    :eaves => with_roof(current, Roof { ..roof, eaves: value, peak: max(roof.peak, value) })
    :peak => with_roof(current, Roof { ..roof, peak: value })
    :least(least) => with_least(current, least, value)
  }
}

// None clears the need.
pub fn with_least(current: Plan, least: Least, value: Int?) -> Plan {
  require value is not some(length) or least_range(least).0 <= length <= least_range(least).1
  claim result.site == current.site and result.shed == current.shed
  claim result.needs.patches == current.needs.patches
  claim every other: Least {
    typed_for(result.needs, other)
      == if other == least { value } else { typed_for(current.needs, other) }
  }

  var changed = current
  match least {
    :length => changed.needs.length = value
    :breadth => changed.needs.breadth = value
    :height(:eaves) => changed.needs.eaves = value
    :height(:peak) => changed.needs.peak = value
  }

  changed
}

pub fn with_roof(current: Plan, roof: Roof) -> Plan {
  Plan { ..current, shed: Shed { ..current.shed, roof } }
}

// A building or a patch is measured from the left and the front. The shed is thought of as standing
// so far from the boundaries that are nearest, so those are the distances that it keeps when a size
// changes.
fn anchors(current: Plan, piece: Piece) -> (Side, Side) {
  if piece != :shed { return (:left, :front) }
  current.shed.nearest_boundaries(current.site.lot)
}

// Sets the length from a piece's wall on this side to the one opposite.
fn with_length(current: Plan, piece: Piece, side: Side, length: Int) -> Plan {
  (walls, (flank, end)) = (walls_of(current, piece), anchors(current, piece))
  (width, depth) = if side.is_flank() { (length, walls.depth()) } else { (walls.width(), length) }
  left = if flank == :left { walls.left } else { walls.right - width }
  front = if end == :front { walls.front } else { walls.rear - depth }
  slid_only_if_shed(current, piece, Rect { left, right: left + width, front, rear: front + depth })
}
