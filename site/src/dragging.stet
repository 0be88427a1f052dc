// What a drag does to a plan.
import ./edit_promises { has_only_slid, is_on_the_lot, leaves_the_others }
import ./geometry { Rect, Side }
import ./measures { Limits, limits_of }
import ./pieces { Piece, walls_of }
import ./placing { slid_onto_lot }
import ./plan { Plan }

// A dragged edge lands on a multiple of this many centimetres.
const snap_step = 5

pub type Grip = whole | corner(flank: Side, end: Side)

// `across` and `along` are how far the pointer has gone, to the right and to the rear.
pub fn dragged(current: Plan, piece: Piece, grip: Grip, across: Int, along: Int) -> Plan {
  claim leaves_the_others(current, result, piece) and is_on_the_lot(result, piece)
  claim if grip == :whole { has_only_slid(current, result) }

  (lot, walls) = (current.site.lot, walls_of(current, piece))
  slid_onto_lot(current, piece, match grip {
    :whole => {
      (left, front) = (snapped(walls.left, across), snapped(walls.front, along))
      walls.shifted(left - walls.left, front - walls.front)
    }
    :corner(flank, end) => {
      (widths, depths) = (limits_of(current, :width(piece)), limits_of(current, :depth(piece)))
      (left, right) = stretched(walls.left, walls.right, flank == :left, across, widths, lot.width)
      (front, rear) = stretched(walls.front, walls.rear, end == :front, along, depths, lot.depth)
      Rect { left, right, front, rear }
    }
  })
}

// An edge that has hardly moved keeps its exact place, which may have been typed in.
fn snapped(edge: Int, distance: Int) -> Int {
  if distance.abs() < snap_step { return edge }
  (edge + distance + snap_step / 2).floor_div(snap_step) * snap_step
}

// Moves one of two opposite walls, as far as the lot and the allowed sizes let it.
fn stretched(
  low: Int,
  high: Int,
  moves_low: Bool,
  distance: Int,
  sizes: Limits,
  lot_side: Int,
) -> (Int, Int) {
  if moves_low {
    size = high - max(snapped(low, distance), 0)
    (high - size.clamp(sizes.least, sizes.most), high)
  } else {
    size = min(snapped(high, distance), lot_side) - low
    (low, low + size.clamp(sizes.least, sizes.most))
  }
}
