// Finds the nearest place where a shed needs no permit, to the centimetre.
//
// A lot has millions of places, so the search halves the ground again and again. It drops a whole
// patch when that's no nearer than the best place so far, or when every place in it must fail.
import ./coverage { covered_area }
import ./geometry { Rect, Side }
import ./plan { Position, Shed, Site, max_lot_side }
import ./zoning { is_exempt, least_distance }

// Some places for the shed's front left corner. Both ends of each range are included.
pub data Patch { min_x: Position, max_x: Position, min_y: Position, max_y: Position }
  where min_x <= max_x and min_y <= max_y

pub const anywhere = Patch { min_x: 0, max_x: max_lot_side, min_y: 0, max_y: max_lot_side }

pub fn Patch.has(self, x: Position, y: Position) -> Bool {
  @min_x <= x <= @max_x and @min_y <= y <= @max_y
}

fn Patch.halves(self) -> (Patch, Patch) {
  require @min_x < @max_x or @min_y < @max_y

  if @max_x - @min_x > @max_y - @min_y {
    middle = (@min_x + @max_x) / 2
    (Patch { ..self, max_x: middle }, Patch { ..self, min_x: middle + 1 })
  } else {
    middle = (@min_y + @max_y) / 2
    (Patch { ..self, max_y: middle }, Patch { ..self, min_y: middle + 1 })
  }
}

// The shed, moved into the patch by the shortest way.
fn Patch.pull(self, shed: Shed) -> Shed {
  shed.at(shed.x.clamp(@min_x, @max_x), shed.y.clamp(@min_y, @max_y))
}

pub fn distance_squared(shed: Shed, x: Position, y: Position) -> Int {
  (x - shed.x) * (x - shed.x) + (y - shed.y) * (y - shed.y)
}

pub spec fn is_passing_move(site: Site, shed: Shed, within: Patch, moved: Shed) -> Bool {
  moved == shed.at(moved.x, moved.y) and within.has(moved.x, moved.y) and is_exempt(site, moved)
}

// Every place in the patch that passes is at least as far away as `best`. So if there's no `best`,
// no place passes.
pub spec fn none_is_nearer(site: Site, shed: Shed, patch: Patch, best: Shed?) -> Bool {
  every x: Position {
    every y: Position {
      if patch.has(x, y) and is_exempt(site, shed.at(x, y)) { is_as_near(shed, best, x, y) }
    }
  }
}

fn is_as_near(shed: Shed, best: Shed?, x: Position, y: Position) -> Bool {
  best is some(found) and distance_squared(shed, found.x, found.y) <= distance_squared(shed, x, y)
}

pub fn nearest_place(site: Site, shed: Shed, within: Patch) -> Shed? {
  claim if result is some(moved) { is_passing_move(site, shed, within, moved) }
  claim none_is_nearer(site, shed, within, result)

  patch = try clear_of_boundaries(site, shed, within)
  search(site, zoning.ground_covered_already(site), shed, patch, none)
}

// The part of the patch where the shed keeps its setbacks and its height limit.
pub fn clear_of_boundaries(site: Site, shed: Shed, within: Patch) -> Patch? {
  claim every x: Position {
    every y: Position {
      if within.has(x, y) and is_exempt(site, shed.at(x, y)) { result is some(it) and it.has(x, y) }
    }
  }

  claim if result is some(it) {
    within.has(it.min_x, it.min_y) and within.has(it.max_x, it.max_y)
  }

  lot = site.lot

  // How near the shed may come to a boundary doesn't depend on where it is now.
  prove every x: Position {
    every y: Position {
      every side: Side {
        if is_exempt(site, shed.at(x, y)) {
          zoning.wall_distance(lot, shed.at(x, y), side) >= least_distance(lot, shed, side)
        }
      }
    }
  }

  if shed.roof.height(:peak) > zoning.height_cap { return none }
  min_x = max(within.min_x, least_distance(lot, shed, :left))
  max_x = min(within.max_x, lot.width - shed.width - least_distance(lot, shed, :right))
  min_y = max(within.min_y, least_distance(lot, shed, :front))
  max_y = min(within.max_y, lot.depth - shed.depth - least_distance(lot, shed, :rear))
  if min_x > max_x or min_y > max_y { return none }
  Patch { min_x, max_x, min_y, max_y }
}

// Returns the nearest passing place in the patch if that beats `best`, and otherwise `best`.
fn search(site: Site, already: Int, shed: Shed, patch: Patch, best: Shed?) -> Shed? {
  proved require is_covered_already(site, already)
  claim result == best or (result is some(moved) and is_passing_move(site, shed, patch, moved))
  claim if best is some(earlier) { is_as_near(shed, result, earlier.x, earlier.y) }
  claim none_is_nearer(site, shed, patch, result)
  decreases patch.max_x - patch.min_x + patch.max_y - patch.min_y

  nearest = patch.pull(shed)
  proof pull_is_nearest(shed, patch)
  if is_as_near(shed, best, nearest.x, nearest.y) { return best }
  if is_blocked(site, shed, patch) or covers_too_much(site, already, shed, patch) { return best }
  if zoning.needs_no_permit(site, nearest) { return nearest }
  if patch.min_x == patch.max_x and patch.min_y == patch.max_y { return best }

  (low, high) = patch.halves()
  (near, far) = if low.has(nearest.x, nearest.y) { (low, high) } else { (high, low) }
  search(site, already, shed, far, search(site, already, shed, near, best))
}

spec fn is_covered_already(site: Site, area: Int) -> Bool {
  area == coverage.covered_squares(site.lot.bounds(), site.roof_outlines())
}

// If two opposite corners of a patch are too near to one building, so is all that's between them.
fn is_blocked(site: Site, shed: Shed, patch: Patch) -> Bool {
  claim if result { none_is_nearer(site, shed, patch, none) }

  (first, last) = (shed.at(patch.min_x, patch.min_y), shed.at(patch.max_x, patch.max_y))
  site.buildings.any(it => not zoning.keeps_gap(it, first) and not zoning.keeps_gap(it, last))
}

// At best, the new roof overlaps every old one that it can reach from the patch.
fn covers_too_much(site: Site, already: Int, shed: Shed, patch: Patch) -> Bool {
  proved require is_covered_already(site, already)
  claim if result { none_is_nearer(site, shed, patch, none) }

  shared = covered_area(reach(shed, patch), site.roof_outlines())
  least = already + shed.roof_outline().area() - shared
  prove every x: Position {
    every y: Position {
      if patch.has(x, y) and is_exempt(site, shed.at(x, y)) {
        least <= zoning.squares_covered(site, shed.at(x, y))
      }
    }
  } by {
    covers_at_least(site, shed, patch, x, y)
  }

  least > zoning.coverage_limit(site.lot)
}

fn reach(shed: Shed, patch: Patch) -> Rect {
  first = shed.at(patch.min_x, patch.min_y).roof_outline()
  last = shed.at(patch.max_x, patch.max_y).roof_outline()
  Rect { ..first, right: last.right, rear: last.rear }
}

proof fn covers_at_least(site: Site, shed: Shed, patch: Patch, x: Position, y: Position) {
  require patch.has(x, y) and is_exempt(site, shed.at(x, y))
  claim zoning.squares_covered(site, shed.at(x, y))
    >= coverage.covered_squares(site.lot.bounds(), site.roof_outlines())
      + shed.roof_outline().area()
      - coverage.covered_squares(reach(shed, patch), site.roof_outlines())

  roof = shed.at(x, y).roof_outline()
  prove site.lot.bounds().overlap(roof) == roof
  coverage.first_counts_once(site.lot.bounds(), [roof] + site.roof_outlines())

  // What this roof shares with the old ones is within what the whole patch can reach.
  coverage.wider_window_covers_more(roof, reach(shed, patch), site.roof_outlines())
}

proof fn pull_is_nearest(shed: Shed, patch: Patch) {
  claim every x: Position {
    every y: Position {
      if patch.has(x, y) { is_as_near(shed, patch.pull(shed), x, y) }
    }
  }
}
