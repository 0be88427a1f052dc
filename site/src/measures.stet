// What each field measures on a plan, and the range that it takes.
import ./geometry { Rect, Side }
import ./pieces { Piece, has_piece, walls_of }
import ./plan { Level, Lot, Needs, Plan }

// The needs that are one number each, and may be left blank.
pub type Least = length | breadth | height(Level)

pub type Measure =
  | lot_width
  | lot_depth
  | width(Piece)
  | depth(Piece)
  | distance(Piece, Side)
  | building_overhang(Int)
  | shed_overhang
  | eaves
  | peak
  | least(Least)

pub data Limits { least: Int, most: Int }

pub fn Limits.allow(self, value: Int) -> Bool { @least <= value <= @most }

pub fn piece_of(measure: Measure) -> Piece? {
  match measure {
    :width(piece) | :depth(piece) | :distance(piece, _) => piece
    :building_overhang(index) => Piece.building(index)
    else => none
  }
}

pub fn is_on(current: Plan, measure: Measure) -> Bool {
  piece = piece_of(measure) else return true
  has_piece(current, piece)
}

pub fn value_of(current: Plan, measure: Measure) -> Int {
  lot = current.site.lot
  match measure {
    :lot_width => lot.width
    :lot_depth => lot.depth
    :width(piece) => walls_of(current, piece).width()
    :depth(piece) => walls_of(current, piece).depth()
    :distance(piece, side) => lot.bounds().distance_inside(walls_of(current, piece), side)
    :shed_overhang => current.shed.roof.overhang
    :building_overhang(index) => current.site.buildings[index].overhang
    :eaves => current.shed.roof.eaves
    :peak => current.shed.roof.peak
    :least(least) => typed_for(current.needs, least) else least_range(least).0
  }
}

pub fn typed_for(needs: Needs, least: Least) -> Int? {
  match least {
    :length => needs.length
    :breadth => needs.breadth
    :height(:eaves) => needs.eaves
    :height(:peak) => needs.peak
  }
}

// A need that's blank counts as the least that it could be.
pub fn is_blank(current: Plan, measure: Measure) -> Bool {
  measure is :least(least) and typed_for(current.needs, least) is none
}

pub fn least_range(least: Least) -> (Int, Int) {
  if least is :height(_) { return (plan.min_height, plan.max_height) }
  (plan.min_shed_side, plan.max_shed_side)
}

pub fn limits_of(current: Plan, measure: Measure) -> Limits {
  // No true measurement is refused: whatever a piece that stands on the lot can have is in range.
  claim not is_on(current, measure)
    or result.allow(value_of(current, measure))
    or (piece_of(measure) is some(piece)
      and not current.site.lot.bounds().encloses(walls_of(current, piece)))

  // Nothing can be made longer than the lot.
  claim if measure is :width(_) { result.most <= current.site.lot.width }
  claim if measure is :depth(_) { result.most <= current.site.lot.depth }

  lot = current.site.lot
  (least, most) = match measure {
    :lot_width | :lot_depth => (plan.min_lot_side, plan.max_lot_side)
    :width(:shed) => (plan.min_shed_side, min(plan.max_shed_side, lot.width))
    :depth(:shed) => (plan.min_shed_side, min(plan.max_shed_side, lot.depth))
    :width(:building(_)) => (plan.min_building_side, lot.width)
    :depth(:building(_)) => (plan.min_building_side, lot.depth)
    :width(:patch(_)) => (plan.min_patch_side, lot.width)
    :depth(:patch(_)) => (plan.min_patch_side, lot.depth)
    :distance(piece, side) => distance_range(lot, walls_of(current, piece), side)
    :shed_overhang => (0, plan.max_shed_overhang)
    :building_overhang(_) => (0, plan.max_building_overhang)
    :eaves => (plan.min_height, plan.max_height)
    :peak => (current.shed.roof.eaves, plan.max_height)
    :least(need) => least_range(need)
  }

  Limits { least, most }
}

// Something that's longer than the lot has only one place to be, and sticks out at the right or the
// rear.
fn distance_range(lot: Lot, walls: Rect, side: Side) -> (Int, Int) {
  spare = spare_length(lot, walls, side)
  if spare < 0 and side is :right | :rear { (spare, spare) } else { (0, max(0, spare)) }
}

pub fn spare_length(lot: Lot, walls: Rect, side: Side) -> Int {
  if side.is_flank() { lot.width - walls.width() } else { lot.depth - walls.depth() }
}

// A building that sticks out has measurements outside their limits, and they're still true.
pub fn allows(current: Plan, measure: Measure, value: Int) -> Bool {
  value == value_of(current, measure) or limits_of(current, measure).allow(value)
}
