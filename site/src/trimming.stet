// Finds the least that has to come off a shed's walls for it to need no permit where it stands, and
// keep her needs.
import ./coverage
import ./geometry { Side }
import ./moving { Region, nearest_place }
import ./needs { holds_least_size, is_usable, least_depth_with }
import ./plan { Lot, Needs, Shed, ShedSide, Site, max_lot_side, min_shed_side }
import ./zoning { is_exempt }

// A trim keeps the roof's shape and heights, and stays inside the old walls.
pub spec fn is_passing_trim(site: Site, needs: Needs, shed: Shed, trim: Shed) -> Bool {
  trim.roof == shed.roof and shed.walls().encloses(trim.walls()) and is_usable(site, needs, trim)
}

// Width and depth together. The smallest trim is the one that leaves the most of this.
pub fn girth(shed: Shed) -> Int { shed.width + shed.depth }

pub fn smallest_trim(site: Site, needs: Needs, shed: Shed) -> Shed? {
  claim if result is some(trim) { is_passing_trim(site, needs, shed, trim) }
  claim every other: Shed {
    if is_passing_trim(site, needs, shed, other) {
      result is some(trim) and girth(other) <= girth(trim)
    }
  }

  var best: Shed? = none
  for cut in 0..=shed.width - min_shed_side {
    invariant every other: Shed {
      if is_passing_trim(site, needs, shed, other) and other.width > shed.width - cut {
        best is some(trim) and girth(other) <= girth(trim)
      }
    }

    width = shed.width - cut
    needed = least_depth_with(needs, width) else continue

    // It's simpler to move one wall than two, so a trim that keeps the whole depth wins a tie.
    to_tie = (best.map(girth) else 0) - width
    least_depth = max(needed, if to_tie == shed.depth { to_tie } else { to_tie + 1 })
    if deepest(site, needs, shed, width, least_depth) is some(better) { best = better }
  }

  best
}

// The deepest passing trim of this width, if there's one that's at least `least_depth` deep.
fn deepest(site: Site, needs: Needs, shed: Shed, width: ShedSide, least_depth: Int) -> Shed? {
  require width <= shed.width and least_depth >= min_shed_side
  proved require holds_least_size(needs, width, least_depth)
  claim if result is some(trim) {
    is_passing_trim(site, needs, shed, trim) and trim.width == width and trim.depth >= least_depth
  }

  claim every other: Shed {
    if is_passing_trim(site, needs, shed, other)
        and other.width == width
        and other.depth >= least_depth {
      result is some(trim) and other.depth <= trim.depth
    }
  }

  var best: Shed? = none, depth = least_depth
  loop {
    invariant match best {
      some(trim) => is_passing_trim(site, needs, shed, trim)
        and trim.width == width
        and depth == trim.depth + 1
        and trim.depth >= least_depth
      none => depth == least_depth
    }

    // A ridge may only fit with an even depth, or an odd one, so it takes two misses to give up.
    if (of_size(site, needs, shed, width, depth) else of_size(site, needs, shed, width, depth + 1))
        is some(trim) {
      (best, depth) = (trim, trim.depth + 1)
    } else {
      prove every other: Shed {
        if is_passing_trim(site, needs, shed, other) and other.width == width {
          other.depth < depth
        }
      } by {
        if other.depth >= depth { shallower_passes(site, other, (other.depth - depth) / 2) }
      }

      return best
    }
  }
}

fn of_size(site: Site, needs: Needs, shed: Shed, width: ShedSide, depth: Int) -> Shed? {
  require width <= shed.width and depth >= min_shed_side
  claim if result is some(trim) {
    is_passing_trim(site, needs, shed, trim) and trim.width == width and trim.depth == depth
  }

  claim every other: Shed {
    if is_passing_trim(site, needs, shed, other) and other.width == width and other.depth == depth {
      result is not none
    }
  }

  if depth > shed.depth { return none }
  nearest_place(site, needs, Shed { ..shed, width, depth }, inside(shed, width, depth))
}

// The places where walls of this size are inside the old ones.
pub fn inside(shed: Shed, width: ShedSide, depth: ShedSide) -> Region {
  require width <= shed.width and depth <= shed.depth

  Region {
    min_x: shed.x,
    max_x: min(shed.x + shed.width - width, max_lot_side),
    min_y: shed.y,
    max_y: min(shed.y + shed.depth - depth, max_lot_side),
  }
}

// A passing shed still passes with twice `cut` off its depth, if its peak stays where it was.
proof fn shallower_passes(site: Site, shed: Shed, cut: Int) {
  require is_exempt(site, shed) and 0 <= cut <= (shed.depth - min_shed_side) / 2

  spec y = shed.y + off_the_front(shed, cut)
  claim y <= max_lot_side
  claim is_exempt(site, Shed { ..shed, y, depth: shed.depth - 2 * cut })

  smaller = Shed { ..shed, y, depth: shed.depth - 2 * cut }
  prove every side: Side { zoning.keeps_height(site.lot, smaller, side) } by {
    stays_under_limit(site.lot, shed, smaller, cut, side)
  }

  coverage.larger_rect_covers_more(
    site.lot.bounds(),
    smaller.roof_outline(),
    shed.roof_outline(),
    site.roof_outlines(),
  )
}

// A lean-to loses it all on its low side, and any other roof loses half at each end.
spec fn off_the_front(shed: Shed, cut: Int) -> Int {
  match (shed.roof.shape, shed.roof.facing) {
    (:lean_to, :front) => 0
    (:lean_to, :rear) => 2 * cut
    else => cut
  }
}

proof fn stays_under_limit(lot: Lot, shed: Shed, smaller: Shed, cut: Int, side: Side) {
  require cut >= 0 and smaller.depth == shed.depth - 2 * cut
  require smaller.y == shed.y + off_the_front(shed, cut)
  require smaller.x == shed.x and smaller.width == shed.width and smaller.roof == shed.roof
  claim if zoning.keeps_height(lot, shed, side) { zoning.keeps_height(lot, smaller, side) }
}
