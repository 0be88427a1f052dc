// What "no permit needed" promises the neighbours and the city. These are worded apart from the
// rules in zoning.stet, with their own numbers, so that a slip there is refused here.
import ./coverage { covered_in_row, covered_in_rows }
import ./geometry { Side }
import ./plan { Lot, Shed, Site }
import ./zoning { is_exempt, roof_distance_mm }

pub proof fn every_setback_is_kept(site: Site, shed: Shed) {
  require is_exempt(site, shed)

  spec lot = site.lot
  claim shed.y >= 600
  claim shed.x >= if lot.has_left_street { 300 } else { 100 }
  claim lot.width - shed.x - shed.width >= if lot.has_right_street { 300 } else { 100 }
  claim lot.depth - shed.y - shed.depth >= if lot.has_rear_street { 300 } else { 100 }
}

pub proof fn no_building_is_crowded(site: Site, shed: Shed) {
  require is_exempt(site, shed)
  claim every other in site.buildings {
    shed.x + shed.width + 60 <= other.x
      or other.x + other.width + 60 <= shed.x
      or shed.y + shed.depth + 60 <= other.y
      or other.y + other.depth + 60 <= shed.y
  }
}

pub proof fn most_of_the_lot_stays_open(site: Site, shed: Shed) {
  require is_exempt(site, shed)
  claim roofed_squares(site, shed) * 100 <= site.lot.width * site.lot.depth * 35

  every_roof_counts_in_full(site, shed)
}

// The lot's square centimetres that have a roof over them, going only by what she typed.
pub spec fn roofed_squares(site: Site, shed: Shed) -> Int {
  roofed_in_rows(site, shed, site.lot.depth)
}

spec fn roofed_in_rows(site: Site, shed: Shed, rows: Int) -> Int {
  decreases rows

  if rows <= 0 { return 0 }
  roofed_in_rows(site, shed, rows - 1) + roofed_in_row(site, shed, site.lot.width, rows - 1)
}

spec fn roofed_in_row(site: Site, shed: Shed, columns: Int, y: Int) -> Int {
  decreases columns

  if columns <= 0 { return 0 }
  roofed_in_row(site, shed, columns - 1, y)
    + if is_roofed(site, shed, columns - 1, y) { 1 } else { 0 }
}

spec fn is_roofed(site: Site, shed: Shed, x: Int, y: Int) -> Bool {
  overhang = shed.roof.overhang
  (reaches(shed.x, shed.width, overhang, x) and reaches(shed.y, shed.depth, overhang, y))
    or any it in site.buildings {
      reaches(it.x, it.width, it.overhang, x) and reaches(it.y, it.depth, it.overhang, y)
    }
}

spec fn reaches(wall: Int, length: Int, overhang: Int, square: Int) -> Bool {
  wall - overhang <= square < wall + length + overhang
}

// The outlines that the rule counts leave out no roof and no overhang, and add nothing.
pub proof fn every_roof_counts_in_full(site: Site, shed: Shed) {
  claim zoning.squares_covered(site, shed) == roofed_squares(site, shed)

  same_in_rows(site, shed, site.lot.depth)
}

proof fn same_in_rows(site: Site, shed: Shed, rows: Int) {
  spec outlines = [shed.roof_outline()] + site.roof_outlines()
  claim covered_in_rows(outlines, 0, site.lot.width, 0, rows) == roofed_in_rows(site, shed, rows)

  decreases rows

  if rows > 0 {
    same_in_rows(site, shed, rows - 1)
    same_in_row(site, shed, site.lot.width, rows - 1)
  }
}

proof fn same_in_row(site: Site, shed: Shed, columns: Int, y: Int) {
  spec outlines = [shed.roof_outline()] + site.roof_outlines()
  claim covered_in_row(outlines, 0, columns, y) == roofed_in_row(site, shed, columns, y)

  decreases columns

  if columns > 0 { same_in_row(site, shed, columns - 1, y) }
}

// The rule only looks at the eaves and the peak. This says that it's enough for every point of the
// slopes between them. The point is `x` and `y` millimetres from the lot's front left corner.
pub proof fn no_point_is_too_high(site: Site, shed: Shed, x: Int, y: Int, side: Side) {
  require is_exempt(site, shed) and is_under_roof(shed, x, y)

  spec (climbed, run) = (way_up(shed, x, y).0, way_up(shed, x, y).1)
  spec mm_high_times_run = 10 * (shed.roof.eaves * (run - climbed) + shed.roof.peak * climbed)
  claim mm_high_times_run <= 4000 * run
  claim mm_high_times_run * 10 <= (24_000 + 4 * distance_to(site.lot, side, x, y)) * run

  prove zoning.keeps_height(site.lot, shed, side)
  eaves_distance = roof_distance_mm(site.lot, shed, :eaves, side)
  peak_distance = roof_distance_mm(site.lot, shed, :peak, side)
  distance = distance_to(site.lot, side, x, y)
  slope_is_straight(eaves_distance, peak_distance, distance, climbed, run)
  if shed.roof.shape != :flat {
    blend(
      100 * shed.roof.eaves,
      100 * shed.roof.peak,
      24_000 + 4 * eaves_distance,
      24_000 + 4 * peak_distance,
      climbed,
      run,
    )
  }
}

spec fn is_under_roof(shed: Shed, x: Int, y: Int) -> Bool {
  outline = shed.roof_outline()
  outline.left * 10 <= x <= outline.right * 10 and outline.front * 10 <= y <= outline.rear * 10
}

spec fn distance_to(lot: Lot, side: Side, x: Int, y: Int) -> Int {
  match side {
    :left => x
    :front => y
    :right => lot.width * 10 - x
    :rear => lot.depth * 10 - y
  }
}

// How far a point is along the way from the eaves to the peak, as a fraction.
spec fn way_up(shed: Shed, x: Int, y: Int) -> (Int, Int) {
  outline = shed.roof_outline()
  (from_left, from_right) = (x - outline.left * 10, outline.right * 10 - x)
  (from_front, from_rear) = (y - outline.front * 10, outline.rear * 10 - y)
  (width, depth) = (from_left + from_right, from_front + from_rear)
  match (shed.roof.shape, shed.roof.facing) {
    (:flat, _) => (0, 1)
    (:gable, :front | :rear) => (min(from_left, from_right), width / 2)
    (:gable, :left | :right) => (min(from_front, from_rear), depth / 2)
    (:lean_to, :left) => (from_right, width)
    (:lean_to, :right) => (from_left, width)
    (:lean_to, :front) => (from_rear, depth)
    (:lean_to, :rear) => (from_front, depth)
  }
}

// Seen from a boundary, a slope runs along it, climbs away from it or climbs toward it.
proof fn slope_is_straight(eaves: Int, peak: Int, point: Int, climbed: Int, run: Int) {
  require 0 <= climbed <= run
  require (eaves <= point and peak <= point)
    or (peak == eaves + run and point >= eaves + climbed)
    or (peak == eaves - run and point >= eaves - climbed)
  claim eaves * (run - climbed) + peak * climbed <= point * run
}

proof fn blend(low: Int, high: Int, low_limit: Int, high_limit: Int, climbed: Int, run: Int) {
  require low <= low_limit and high <= high_limit and 0 <= climbed <= run
  claim low * (run - climbed) + high * climbed <= low_limit * (run - climbed) + high_limit * climbed
}
