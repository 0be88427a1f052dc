// Pares a shed down to the least that she needs, to see whether any cutting down will do.
//
// Less is nearly always easier to place. The exceptions are where a high peak has to stay far from
// the boundaries on both sides of it. A ridge may then need a centimetre more between its walls, to
// fall in the very middle, and a lean-to may need its overhang, to hold its high edge out over a
// patch or a neighbouring roof.
import ./geometry { Side }
import ./lowering { capped, with_overhang }
import ./moving { anywhere, nearest_place }
import ./needs { holds_least_size, is_usable, least_height, least_size }
import ./plan { Needs, Shed, ShedSide, Site }
import ./reshaping { faced, resized }
import ./restoring { is_cut_down }
import ./zoning { distance_for, fence_setback, height_at_boundary }

// Wherever it stood and however it was cut down, it would break a rule or a need.
pub spec fn no_cut_will_do(site: Site, needs: Needs, shed: Shed) -> Bool {
  every other: Shed {
    not (is_cut_down(shed, other) and is_usable(site, needs, other))
  }
}

// Nor would it help to turn it.
pub spec fn nothing_will_do(site: Site, needs: Needs, shed: Shed) -> Bool {
  every facing: Side { no_cut_will_do(site, needs, faced(shed, facing)) }
}

// Her least size as a width and a depth, each way round.
pub fn least_sizes(needs: Needs) -> List<(ShedSide, ShedSide)> {
  (short, long) = least_size(needs)
  if short == long { [(short, long)] } else { [(long, short), (short, long)] }
}

// As low as she allows, though there's nothing to gain below `height_at_boundary`.
pub fn lowest(needs: Needs, shed: Shed) -> Shed {
  eaves = max(height_at_boundary, least_height(needs, :eaves))
  capped(shed, eaves, max(eaves, least_height(needs, :peak)))
}

// The shed cut down to about this size, at its nearest place.
pub fn pared(site: Site, needs: Needs, shed: Shed, width: ShedSide, depth: ShedSide) -> Shed? {
  proved require holds_least_size(needs, width, depth)
  claim if result is some(found) { is_usable(site, needs, found) and is_cut_down(shed, found) }
  claim every other: Shed {
    if result is none and other.width >= width and other.depth >= depth {
      not (is_cut_down(shed, other) and is_usable(site, needs, other))
    }
  }

  if width > shed.width or depth > shed.depth { return none }
  bare = with_overhang(resized(lowest(needs, shed), width, depth), 0)
  if nearest_place(site, needs, bare, anywhere) is some(placed) { return placed }
  match shed.roof.shape {
    :flat => {}
    :gable => return nearest_place(site, needs, with_ridge_shifted(shed, bare), anywhere)
    :lean_to => for overhang in 1..=min(shed.roof.overhang, helpful_overhang(bare)) {
      reaching = with_overhang(bare, overhang)
      if nearest_place(site, needs, reaching, anywhere) is some(placed) { return placed }
    }
  }

  none
}

// A centimetre more across the ridge, if the shed has it to give, moves the ridge by a half.
fn with_ridge_shifted(shed: Shed, bare: Shed) -> Shed {
  if shed.roof.facing.is_flank() {
    Shed { ..bare, depth: min(bare.depth + 1, shed.depth) }
  } else {
    Shed { ..bare, width: min(bare.width + 1, shed.width) }
  }
}

// With this much, a lean-to's high edge is far enough from the boundary on its low side wherever
// the walls may stand.
fn helpful_overhang(bare: Shed) -> Int {
  distance_for(bare, :peak, bare.roof.facing.opposite()) - fence_setback
}
