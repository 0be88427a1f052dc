// Finds the nearest place where a shed needs no permit and keeps her needs, to the centimetre.
//
// A lot has millions of places, so the search splits the ground again and again. It drops a whole
// region when that's no nearer than the best place so far, or when every place in it must fail.
//
// It splits first at the seams, where the shed comes level with an edge of a patch or a building. A
// region with no seam is judged exactly by its corners, so it's dropped at once however narrowly it
// fails.
import ./coverage { covered_area, covered_squares }
import ./geometry { Rect, Side }
import ./needs { is_big_enough, is_usable, stands_on, will_do }
import ./plan {
  BuildingOverhang, BuildingSide, Needs, Position, Shed, ShedOverhang, ShedSide, Site, max_lot_side,
}
import ./reshaping { on_the_map }
import ./sliding
import ./zoning { building_gap, is_exempt, least_distance }

// Some places for the shed's front left corner. Both ends of each range are included.
pub data Region { min_x: Position, max_x: Position, min_y: Position, max_y: Position }
  where min_x <= max_x and min_y <= max_y

pub const anywhere = Region { min_x: 0, max_x: max_lot_side, min_y: 0, max_y: max_lot_side }

pub fn Region.has(self, x: Position, y: Position) -> Bool {
  @min_x <= x <= @max_x and @min_y <= y <= @max_y
}

pub fn around(shed: Shed, radius: Int) -> Region {
  Region {
    min_x: on_the_map(shed.x - radius),
    max_x: on_the_map(shed.x + radius),
    min_y: on_the_map(shed.y - radius),
    max_y: on_the_map(shed.y + radius),
  }
}

// A line across a region. The places up to it are on one side, and the rest on the other.
type Cut = after_x(Position) | after_y(Position)

fn Region.is_split_by(self, cut: Cut) -> Bool {
  match cut {
    :after_x(x) => @min_x <= x < @max_x
    :after_y(y) => @min_y <= y < @max_y
  }
}

fn Region.middle(self) -> Cut {
  if @max_x - @min_x > @max_y - @min_y {
    :after_x((@min_x + @max_x) / 2)
  } else {
    :after_y((@min_y + @max_y) / 2)
  }
}

fn Region.split(self, cut: Cut) -> (Region, Region) {
  require @is_split_by(cut)

  match cut {
    :after_x(x) => (Region { ..self, max_x: x }, Region { ..self, min_x: x + 1 })
    :after_y(y) => (Region { ..self, max_y: y }, Region { ..self, min_y: y + 1 })
  }
}

// Along one axis, the places where the shed's roof comes level with an edge of a building's, and
// the last ones before its walls enter and leave the gap. `building` and `shed` are each a length
// and an overhang.
fn seams(
  start: Position,
  building: (BuildingSide, BuildingOverhang),
  shed: (ShedSide, ShedOverhang),
) -> [Int; 6] {
  ((length, overhang), (span, reach)) = (building, shed)
  (near, far) = (start - overhang, start + length + overhang)
  [
    near - span - reach,
    near + reach,
    far - span - reach,
    far + reach,
    start - building_gap - span,
    start + length + building_gap - 1,
  ]
}

fn first_seam(site: Site, shed: Shed, region: Region) -> Cut? {
  claim if result is some(cut) { region.is_split_by(cut) }
  claim if result is none {
    every it in site.buildings { passes_no_edge(shed, region, it.roof_outline()) }
  }

  for it in site.buildings {
    for x in seams(it.x, (it.width, it.overhang), (shed.width, shed.roof.overhang)) {
      if region.min_x <= x < region.max_x { return :after_x(x) }
    }

    for y in seams(it.y, (it.depth, it.overhang), (shed.depth, shed.roof.overhang)) {
      if region.min_y <= y < region.max_y { return :after_y(y) }
    }
  }

  none
}

// The last places before the walls go onto a patch, and before they come off it.
fn patch_seam(needs: Needs, shed: Shed, region: Region) -> Cut? {
  claim if result is some(cut) { region.is_split_by(cut) }

  for it in needs.patches {
    for x in [it.x - shed.width, it.x + it.width - 1] {
      if region.min_x <= x < region.max_x { return :after_x(x) }
    }

    for y in [it.y - shed.depth, it.y + it.depth - 1] {
      if region.min_y <= y < region.max_y { return :after_y(y) }
    }
  }

  none
}

spec fn passes_no_edge(shed: Shed, region: Region, other: Rect) -> Bool {
  sliding.passes_no_edge(
    shed.at(region.min_x, region.min_y).roof_outline(),
    region.max_x - region.min_x,
    region.max_y - region.min_y,
    other,
  )
}

// The shed, moved into the region by the shortest way.
fn Region.pull(self, shed: Shed) -> Shed {
  shed.at(shed.x.clamp(@min_x, @max_x), shed.y.clamp(@min_y, @max_y))
}

pub fn distance_squared(shed: Shed, x: Position, y: Position) -> Int {
  (x - shed.x) * (x - shed.x) + (y - shed.y) * (y - shed.y)
}

pub spec fn is_passing_move(
  site: Site,
  needs: Needs,
  shed: Shed,
  within: Region,
  moved: Shed,
) -> Bool {
  moved == shed.at(moved.x, moved.y)
    and within.has(moved.x, moved.y)
    and is_usable(site, needs, moved)
}

// Every place in the region that passes is at least as far away as `best`. So if there's no `best`,
// no place passes.
pub spec fn none_is_nearer(
  site: Site,
  needs: Needs,
  shed: Shed,
  region: Region,
  best: Shed?,
) -> Bool {
  every x: Position {
    every y: Position {
      if region.has(x, y) and is_usable(site, needs, shed.at(x, y)) {
        is_as_short_a_move(shed, best, x, y)
      }
    }
  }
}

pub fn is_as_short_a_move(shed: Shed, best: Shed?, x: Position, y: Position) -> Bool {
  best is some(found) and distance_squared(shed, found.x, found.y) <= distance_squared(shed, x, y)
}

pub fn nearest_place(site: Site, needs: Needs, shed: Shed, within: Region) -> Shed? {
  claim if result is some(moved) { is_passing_move(site, needs, shed, within, moved) }
  claim none_is_nearer(site, needs, shed, within, result)

  nearer_place(site, needs, shed, within, none)
}

// The same, except that it gives `best` back unless a place beats that.
pub fn nearer_place(site: Site, needs: Needs, shed: Shed, within: Region, best: Shed?) -> Shed? {
  claim result == best
    or (result is some(moved) and is_passing_move(site, needs, shed, within, moved))
  claim if best is some(earlier) { is_as_short_a_move(shed, result, earlier.x, earlier.y) }
  claim none_is_nearer(site, needs, shed, within, result)

  if not is_big_enough(needs, shed) { return best }
  region = clear_of_boundaries(site, shed, within) else return best
  search(site, needs, zoning.ground_covered_already(site), shed, region, best)
}

// The part of the region where the shed keeps its setbacks and its height limit.
pub fn clear_of_boundaries(site: Site, shed: Shed, within: Region) -> Region? {
  claim every x: Position {
    every y: Position {
      if within.has(x, y) and is_exempt(site, shed.at(x, y)) { result is some(it) and it.has(x, y) }
    }
  }

  claim if result is some(it) {
    within.has(it.min_x, it.min_y) and within.has(it.max_x, it.max_y)
  }

  lot = site.lot

  // How near the shed may come to a boundary doesn't depend on where it is now.
  prove every x: Position {
    every y: Position {
      every side: Side {
        if is_exempt(site, shed.at(x, y)) {
          zoning.wall_distance(lot, shed.at(x, y), side) >= least_distance(lot, shed, side)
        }
      }
    }
  }

  if shed.roof.height(:peak) > zoning.height_cap { return none }
  min_x = max(within.min_x, least_distance(lot, shed, :left))
  max_x = min(within.max_x, lot.width - shed.width - least_distance(lot, shed, :right))
  min_y = max(within.min_y, least_distance(lot, shed, :front))
  max_y = min(within.max_y, lot.depth - shed.depth - least_distance(lot, shed, :rear))
  if min_x > max_x or min_y > max_y { return none }
  Region { min_x, max_x, min_y, max_y }
}

// Returns the nearest passing place in the region if that beats `best`, and otherwise `best`.
fn search(
  site: Site,
  needs: Needs,
  already: Int,
  shed: Shed,
  region: Region,
  best: Shed?,
) -> Shed? {
  proved require is_covered_already(site, already)
  claim result == best
    or (result is some(moved) and is_passing_move(site, needs, shed, region, moved))
  claim if best is some(earlier) { is_as_short_a_move(shed, result, earlier.x, earlier.y) }
  claim none_is_nearer(site, needs, shed, region, result)
  decreases region.max_x - region.min_x + region.max_y - region.min_y

  nearest = region.pull(shed)
  proof pull_is_nearest(shed, region)
  if is_as_short_a_move(shed, best, nearest.x, nearest.y) { return best }
  if is_blocked(site, needs, shed, region) or covers_too_much(site, already, shed, region) {
    return best
  }

  if will_do(site, needs, nearest) { return nearest }
  if region.min_x == region.max_x and region.min_y == region.max_y { return best }

  seam = patch_seam(needs, shed, region) else first_seam(site, shed, region)
  (low, high) = region.split(seam else region.middle())
  (near, far) = if low.has(nearest.x, nearest.y) { (low, high) } else { (high, low) }
  search(site, needs, already, shed, far, search(site, needs, already, shed, near, best))
}

spec fn is_covered_already(site: Site, area: Int) -> Bool {
  area == covered_squares(site.lot.bounds(), site.roof_outlines())
}

// If two opposite corners of a region are too near to one building, or on one patch, so is all
// that's between them.
fn is_blocked(site: Site, needs: Needs, shed: Shed, region: Region) -> Bool {
  claim if result { none_is_nearer(site, needs, shed, region, none) }

  (first, last) = (shed.at(region.min_x, region.min_y), shed.at(region.max_x, region.max_y))
  site.buildings.any(it => not zoning.keeps_gap(it, first) and not zoning.keeps_gap(it, last))
    or needs.patches.any(it => stands_on(it, first) and stands_on(it, last))
}

fn covers_too_much(site: Site, already: Int, shed: Shed, region: Region) -> Bool {
  proved require is_covered_already(site, already)
  claim every x: Position {
    every y: Position {
      if result and region.has(x, y) { not is_exempt(site, shed.at(x, y)) }
    }
  }

  least = already + shed.roof_outline().area() - most_shared(site, shed, region)
  prove every x: Position {
    every y: Position {
      if region.has(x, y) and is_exempt(site, shed.at(x, y)) {
        least <= zoning.squares_covered(site, shed.at(x, y))
      }
    }
  } by {
    adds_what_it_does_not_share(site, shed.at(x, y))
  }

  least > zoning.coverage_limit(site.lot)
}

// The new roof shares no more ground than this with the old ones, wherever it is in the region.
fn most_shared(site: Site, shed: Shed, region: Region) -> Int {
  claim every x: Position {
    every y: Position {
      if region.has(x, y) {
        covered_squares(shed.at(x, y).roof_outline(), site.roof_outlines()) <= result
      }
    }
  }

  roofs = site.roof_outlines()
  if first_seam(site, shed, region) is not none {
    // At best it overlaps all that it can reach, since the roof at each place is inside that.
    prove every x: Position {
      every y: Position {
        if region.has(x, y) {
          covered_squares(shed.at(x, y).roof_outline(), roofs)
            <= covered_squares(reach(shed, region), roofs)
        }
      }
    } by {
      coverage.wider_window_covers_more(shed.at(x, y).roof_outline(), reach(shed, region), roofs)
    }

    return covered_area(reach(shed, region), roofs)
  }

  first = shed.at(region.min_x, region.min_y).roof_outline()
  (across, along) = (region.max_x - region.min_x, region.max_y - region.min_y)
  sliding.most_covered(first, across, along, roofs)
}

fn reach(shed: Shed, region: Region) -> Rect {
  first = shed.at(region.min_x, region.min_y).roof_outline()
  last = shed.at(region.max_x, region.max_y).roof_outline()
  Rect { ..first, right: last.right, rear: last.rear }
}

proof fn adds_what_it_does_not_share(site: Site, shed: Shed) {
  require is_exempt(site, shed)

  spec roof = shed.roof_outline()
  claim zoning.squares_covered(site, shed)
    == covered_squares(site.lot.bounds(), site.roof_outlines())
      + roof.area()
      - covered_squares(roof, site.roof_outlines())

  prove site.lot.bounds().overlap(roof) == roof
  coverage.first_counts_once(site.lot.bounds(), [roof] + site.roof_outlines())
}

proof fn pull_is_nearest(shed: Shed, region: Region) {
  claim every x: Position {
    every y: Position {
      if region.has(x, y) { is_as_short_a_move(shed, region.pull(shed), x, y) }
    }
  }
}
