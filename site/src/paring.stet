// Pares a shed down to the least that she needs, to see whether any cutting down will do.
//
// Less is nearly always easier to place. The exceptions are where a high peak has to stay far from
// the boundaries on both sides of it. A ridge may then need a centimetre more between its walls, to
// fall in the very middle, and a lean-to may need its overhang, to hold its high edge out over a
// patch, or toward a building.
import ./coverage
import ./geometry { Side }
import ./lowering { capped, with_overhang }
import ./moving { anywhere, nearest_place }
import ./needs { holds_least_size, is_usable, least_height, least_size }
import ./plan { Lot, Needs, Shed, ShedSide, Site }
import ./reshaping { faced, resized }
import ./restoring { is_cut_down }
import ./zoning { distance_for, height_at_boundary, is_exempt, keeps_height, setback }

// Wherever it stood and however it was cut down, it would break a rule or a need.
pub spec fn no_cut_will_do(site: Site, needs: Needs, shed: Shed) -> Bool {
  every other: Shed {
    not (is_cut_down(shed, other) and is_usable(site, needs, other))
  }
}

// Nor would it help to turn it.
pub spec fn nothing_will_do(site: Site, needs: Needs, shed: Shed) -> Bool {
  every facing: Side { no_cut_will_do(site, needs, faced(shed, facing)) }
}

// Her least size as a width and a depth, each way round.
pub fn least_sizes(needs: Needs) -> List<(ShedSide, ShedSide)> {
  (short, long) = least_size(needs)
  if short == long { [(short, long)] } else { [(long, short), (short, long)] }
}

// As low as she allows, though there's nothing to gain below `height_at_boundary`.
pub fn lowest(needs: Needs, shed: Shed) -> Shed {
  eaves = max(height_at_boundary, least_height(needs, :eaves))
  capped(shed, eaves, max(eaves, least_height(needs, :peak)))
}

// The shed cut down to about this size, at its nearest place.
pub fn pared(site: Site, needs: Needs, shed: Shed, width: ShedSide, depth: ShedSide) -> Shed? {
  proved require holds_least_size(needs, width, depth)
  claim if result is some(found) { is_usable(site, needs, found) and is_cut_down(shed, found) }
  claim every other: Shed {
    if result is none and other.width >= width and other.depth >= depth {
      not (is_cut_down(shed, other) and is_usable(site, needs, other))
    }
  }

  if width > shed.width or depth > shed.depth { return none }
  bare = with_overhang(resized(lowest(needs, shed), width, depth), 0)
  if nearest_place(site, needs, bare, anywhere) is some(placed) { return placed }
  match shed.roof.shape {
    :gable if not shed.roof.facing.is_flank() => {
      wider = with_ridge_shifted(shed, bare)
      if nearest_place(site, needs, wider, anywhere) is some(placed) { return placed }
    }
    :flat | :gable => {}
    :lean_to => for overhang in 1..=min(shed.roof.overhang, helpful_overhang(site.lot, bare)) {
      invariant every less in 0..overhang { stands_nowhere(site, needs, with_overhang(bare, less)) }

      reaching = with_overhang(bare, overhang)
      if nearest_place(site, needs, reaching, anywhere) is some(placed) { return placed }
    }
  }

  prove every other: Shed {
    if other.width >= width and other.depth >= depth and is_cut_down(shed, other) {
      not is_usable(site, needs, other)
    }
  } by {
    prove stands_nowhere(site, needs, tried_for(site.lot, shed, bare, other))
    if is_usable(site, needs, other) { a_pared_one_will_do(site, needs, shed, bare, other) }
  }

  none
}

spec fn stands_nowhere(site: Site, needs: Needs, shed: Shed) -> Bool {
  moving.none_is_nearer(site, needs, shed, anywhere, none)
}

// A centimetre more of width, if the shed has it to give, moves a ridge sideways by a half. A ridge
// that runs from side to side has no use for that, as the front street is always far enough away.
fn with_ridge_shifted(shed: Shed, bare: Shed) -> Shed {
  Shed { ..bare, width: min(bare.width + 1, shed.width) }
}

// With this much, a lean-to's high edge is far enough from the boundary on its low side wherever
// the walls may stand.
fn helpful_overhang(lot: Lot, bare: Shed) -> Int {
  low_side = bare.roof.facing.opposite()
  distance_for(bare, :peak, low_side) - setback(lot, low_side)
}

// If some cut-down shed will do, so does one of those that `pared` tries, inside its walls.
proof fn a_pared_one_will_do(site: Site, needs: Needs, shed: Shed, bare: Shed, other: Shed) {
  require is_cut_down(shed, other) and is_usable(site, needs, other)
  require bare.roof == with_overhang(lowest(needs, shed), 0).roof
  require holds_least_size(needs, bare.width, bare.depth)
  require bare.width <= other.width and bare.depth <= other.depth
  claim not stands_nowhere(site, needs, tried_for(site.lot, shed, bare, other))

  tried = tried_for(site.lot, shed, bare, other)
  (x, y) = place_within(other, tried)
  less = tried.at(x, y)
  prove other.walls().encloses(less.walls())
  prove every side: Side { keeps_height(site.lot, less, side) } by { cases side }

  less_is_exempt(site, other, less)
  prove is_usable(site, needs, tried.at(x, y))
}

spec fn tried_for(lot: Lot, shed: Shed, bare: Shed, other: Shed) -> Shed {
  is_odd = (other.width - bare.width) % 2 == 1
  match shed.roof.shape {
    :gable if is_odd and not shed.roof.facing.is_flank() => with_ridge_shifted(shed, bare)
    :flat | :gable => bare
    :lean_to => with_overhang(bare, max(0, min(other.roof.overhang, helpful_overhang(lot, bare))))
  }
}

// The ridge, or the wall under the high edge, stays where it was.
spec fn place_within(other: Shed, less: Shed) -> (Int, Int) {
  (across, along) = (other.width - less.width, other.depth - less.depth)
  match (other.roof.shape, other.roof.facing) {
    (:gable, :front | :rear) => (other.x + across / 2, other.y)
    (:gable, :left | :right) => (other.x, other.y + along / 2)
    (:lean_to, :right) => (other.x + across, other.y)
    (:lean_to, :rear) => (other.x, other.y + along)
    else => (other.x, other.y)
  }
}

// Only the height limit can refuse a shed that's inside one that passes.
pub proof fn less_is_exempt(site: Site, more: Shed, less: Shed) {
  require is_exempt(site, more) and more.walls().encloses(less.walls())
  require less.roof.overhang <= more.roof.overhang
  require every side: Side { keeps_height(site.lot, less, side) }
  claim is_exempt(site, less)

  coverage.larger_rect_covers_more(
    site.lot.bounds(),
    less.roof_outline(),
    more.roof_outline(),
    site.roof_outlines(),
  )
}
