// What the verdict promises the homeowner, the neighbours and the city. It's worded apart from the
// rules in zoning.stet, with its own numbers and geometry, so that a slip there is refused here.
import ./coverage { covered_in_row, covered_in_rows }
import ./geometry { Side }
import ./plan { Level, Lot, Shed, Site }
import ./zoning { is_exempt, keeps_height, roof_distance_mm }

// No shed that breaks a rule is let off, and none that keeps them all is sent for a permit.
pub proof fn the_verdict_is_right(site: Site, shed: Shed) {
  claim is_exempt(site, shed)
    == (every_setback_is_kept(site.lot, shed)
      and no_point_is_too_high(site.lot, shed)
      and most_of_the_lot_stays_open(site, shed)
      and no_building_is_crowded(site, shed))

  every_roof_counts_in_full(site, shed)
  prove every side: Side {
    keeps_height(site.lot, shed, side) == is_low_beside(site.lot, shed, side)
  } by {
    two_levels_decide(site.lot, shed, side)
  }
}

spec fn every_setback_is_kept(lot: Lot, shed: Shed) -> Bool {
  shed.y >= 600
    and shed.x >= (if lot.has_left_street { 300 } else { 100 })
    and lot.width - shed.x - shed.width >= (if lot.has_right_street { 300 } else { 100 })
    and lot.depth - shed.y - shed.depth >= (if lot.has_rear_street { 300 } else { 100 })
}

spec fn no_point_is_too_high(lot: Lot, shed: Shed) -> Bool {
  every side: Side { is_low_beside(lot, shed, side) }
}

spec fn most_of_the_lot_stays_open(site: Site, shed: Shed) -> Bool {
  roofed_squares(site, shed) * 100 <= site.lot.width * site.lot.depth * 35
}

spec fn no_building_is_crowded(site: Site, shed: Shed) -> Bool {
  every other in site.buildings {
    shed.x + shed.width + 60 <= other.x
      or other.x + other.width + 60 <= shed.x
      or shed.y + shed.depth + 60 <= other.y
      or other.y + other.depth + 60 <= shed.y
  }
}

// The lot's square centimetres that have a roof over them, going only by what she typed.
pub spec fn roofed_squares(site: Site, shed: Shed) -> Int {
  roofed_in_rows(site, shed, site.lot.depth)
}

spec fn roofed_in_rows(site: Site, shed: Shed, rows: Int) -> Int {
  decreases rows

  if rows <= 0 { return 0 }
  roofed_in_rows(site, shed, rows - 1) + roofed_in_row(site, shed, site.lot.width, rows - 1)
}

spec fn roofed_in_row(site: Site, shed: Shed, columns: Int, y: Int) -> Int {
  decreases columns

  if columns <= 0 { return 0 }
  roofed_in_row(site, shed, columns - 1, y)
    + if is_roofed(site, shed, columns - 1, y) { 1 } else { 0 }
}

spec fn is_roofed(site: Site, shed: Shed, x: Int, y: Int) -> Bool {
  overhang = shed.roof.overhang
  (reaches(shed.x, shed.width, overhang, x) and reaches(shed.y, shed.depth, overhang, y))
    or any it in site.buildings {
      reaches(it.x, it.width, it.overhang, x) and reaches(it.y, it.depth, it.overhang, y)
    }
}

spec fn reaches(wall: Int, length: Int, overhang: Int, square: Int) -> Bool {
  wall - overhang <= square < wall + length + overhang
}

// The outlines that the rule counts leave out no roof and no overhang, and add nothing.
pub proof fn every_roof_counts_in_full(site: Site, shed: Shed) {
  claim zoning.squares_covered(site, shed) == roofed_squares(site, shed)

  same_in_rows(site, shed, site.lot.depth)
}

// The two counts agree square by square along a row, and so row by row.
proof fn same_in_rows(site: Site, shed: Shed, rows: Int) {
  spec outlines = [shed.roof_outline()] + site.roof_outlines()
  claim covered_in_rows(outlines, 0, site.lot.width, 0, rows) == roofed_in_rows(site, shed, rows)

  decreases rows

  if rows > 0 {
    same_in_rows(site, shed, rows - 1)
    same_in_row(site, shed, site.lot.width, rows - 1)
  }
}

proof fn same_in_row(site: Site, shed: Shed, columns: Int, y: Int) {
  spec outlines = [shed.roof_outline()] + site.roof_outlines()
  claim covered_in_row(outlines, 0, columns, y) == roofed_in_row(site, shed, columns, y)

  decreases columns

  if columns > 0 { same_in_row(site, shed, columns - 1, y) }
}

// From here on, a point is `x` and `y` millimetres from the lot's front left corner.
spec fn is_low_beside(lot: Lot, shed: Shed, side: Side) -> Bool {
  every x: Int {
    every y: Int {
      if is_under_roof(shed, x, y) { is_low_at(lot, shed, side, x, y) }
    }
  }
}

spec fn is_low_at(lot: Lot, shed: Shed, side: Side, x: Int, y: Int) -> Bool {
  (climbed, run) = way_up(shed, x, y)
  mm_high_times_run = 10 * (shed.roof.eaves * (run - climbed) + shed.roof.peak * climbed)
  mm_high_times_run <= 4000 * run
    and mm_high_times_run * 10 <= (24_000 + 4 * distance_to(lot, side, x, y)) * run
}

// The rule only looks at the eaves and the peak. That's enough for every point of the slopes
// between them, and asks no more than those points do.
proof fn two_levels_decide(lot: Lot, shed: Shed, side: Side) {
  claim keeps_height(lot, shed, side) == is_low_beside(lot, shed, side)

  if keeps_height(lot, shed, side) {
    prove every x: Int {
      every y: Int {
        if is_under_roof(shed, x, y) { is_low_at(lot, shed, side, x, y) }
      }
    } by {
      slope_is_low(lot, shed, side, x, y)
    }
  } else if is_low_beside(lot, shed, side) {
    // Each level is judged at one of the roof's own points.
    level_is_low(lot, shed, :eaves, side)
    level_is_low(lot, shed, :peak, side)
  }
}

proof fn slope_is_low(lot: Lot, shed: Shed, side: Side, x: Int, y: Int) {
  require keeps_height(lot, shed, side) and is_under_roof(shed, x, y)
  claim is_low_at(lot, shed, side, x, y)

  (climbed, run) = way_up(shed, x, y)
  eaves_distance = roof_distance_mm(lot, shed, :eaves, side)
  peak_distance = roof_distance_mm(lot, shed, :peak, side)
  distance = distance_to(lot, side, x, y)
  slope_is_straight(eaves_distance, peak_distance, distance, climbed, run)
  if shed.roof.shape != :flat {
    blend(
      100 * shed.roof.eaves,
      100 * shed.roof.peak,
      24_000 + 4 * eaves_distance,
      24_000 + 4 * peak_distance,
      climbed,
      run,
    )
  }
}

proof fn level_is_low(lot: Lot, shed: Shed, level: Level, side: Side) {
  require is_low_beside(lot, shed, side)
  claim shed.roof.height(level) * 10
    <= zoning.height_limit_mm(roof_distance_mm(lot, shed, level, side))

  (x, y) = nearest_point(shed, level, side)
  a_level_is_measured_where_it_is_nearest(lot, shed, level, side)
  prove is_low_at(lot, shed, side, x, y)
}

// The distance that a height is judged at, and that the page quotes, is to a point where the roof
// stands at that level, and no such point is nearer.
pub proof fn a_level_is_measured_where_it_is_nearest(
  lot: Lot,
  shed: Shed,
  level: Level,
  side: Side,
) {
  spec distance = roof_distance_mm(lot, shed, level, side)
  spec nearest = nearest_point(shed, level, side)
  claim is_at_level(shed, level, nearest.0, nearest.1)
  claim distance_to(lot, side, nearest.0, nearest.1) == distance
  claim every x: Int {
    every y: Int {
      if is_at_level(shed, level, x, y) { distance_to(lot, side, x, y) >= distance }
    }
  }
}

spec fn is_at_level(shed: Shed, level: Level, x: Int, y: Int) -> Bool {
  (climbed, run) = way_up(shed, x, y)
  is_under_roof(shed, x, y)
    and (shed.roof.shape == :flat or climbed == if level == :eaves { 0 } else { run })
}

// It's a corner of the box that holds all of the roof's points at this level.
spec fn nearest_point(shed: Shed, level: Level, side: Side) -> (Int, Int) {
  if side is :left | :front {
    (shed.x * 10 + shed.inset_mm(level, :left), shed.y * 10 + shed.inset_mm(level, :front))
  } else {
    (
      (shed.x + shed.width) * 10 - shed.inset_mm(level, :right),
      (shed.y + shed.depth) * 10 - shed.inset_mm(level, :rear),
    )
  }
}

// How far a point is inside the roof's left, right, front and rear edges.
spec fn from_edges(shed: Shed, x: Int, y: Int) -> (Int, Int, Int, Int) {
  overhang = shed.roof.overhang
  (
    x - (shed.x - overhang) * 10,
    (shed.x + shed.width + overhang) * 10 - x,
    y - (shed.y - overhang) * 10,
    (shed.y + shed.depth + overhang) * 10 - y,
  )
}

spec fn is_under_roof(shed: Shed, x: Int, y: Int) -> Bool {
  (from_left, from_right, from_front, from_rear) = from_edges(shed, x, y)
  from_left >= 0 and from_right >= 0 and from_front >= 0 and from_rear >= 0
}

spec fn distance_to(lot: Lot, side: Side, x: Int, y: Int) -> Int {
  match side {
    :left => x
    :front => y
    :right => lot.width * 10 - x
    :rear => lot.depth * 10 - y
  }
}

// How far a point is along the way from the eaves to the peak, as a fraction.
spec fn way_up(shed: Shed, x: Int, y: Int) -> (Int, Int) {
  (from_left, from_right, from_front, from_rear) = from_edges(shed, x, y)
  (width, depth) = (from_left + from_right, from_front + from_rear)
  match (shed.roof.shape, shed.roof.facing) {
    (:flat, _) => (0, 1)
    (:gable, :front | :rear) => (min(from_left, from_right), width / 2)
    (:gable, :left | :right) => (min(from_front, from_rear), depth / 2)
    (:lean_to, :left) => (from_right, width)
    (:lean_to, :right) => (from_left, width)
    (:lean_to, :front) => (from_rear, depth)
    (:lean_to, :rear) => (from_front, depth)
  }
}

// Seen from a boundary, a slope runs along it, climbs away from it or climbs toward it.
proof fn slope_is_straight(eaves: Int, peak: Int, point: Int, climbed: Int, run: Int) {
  require 0 <= climbed <= run
  require (eaves <= point and peak <= point)
    or (peak == eaves + run and point >= eaves + climbed)
    or (peak == eaves - run and point >= eaves - climbed)
  claim eaves * (run - climbed) + peak * climbed <= point * run
}

proof fn blend(low: Int, high: Int, low_limit: Int, high_limit: Int, climbed: Int, run: Int) {
  require low <= low_limit and high <= high_limit and 0 <= climbed <= run
  claim low * (run - climbed) + high * climbed <= low_limit * (run - climbed) + high_limit * climbed
}
