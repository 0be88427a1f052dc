// The alternatives that are offered for a shed that needs a permit.
import ./lowering { capped, least_lowering, longest_overhang, under_the_limit, with_overhang }
import ./moving { Patch, anywhere, distance_squared, nearest_place }
import ./plan { Position, Roof, Shed, ShedSide, Site, max_lot_side, min_shed_side }
import ./trimming { girth, smallest_trim }
import ./zoning { height_at_boundary, height_cap, is_exempt, needs_no_permit }

pub type Way = move | trim | lower | overhang | turn | mix
pub data Suggestion { key way: Way, shed: Shed }

// When ranking, a turn counts as a move of this many centimetres.
const turn_effort = 50

// A mix of changes shrinks the walls by this many centimetres at a time.
const shrink_step = 10

// The smallest change comes first.
pub fn suggestions(site: Site, shed: Shed) -> List<Suggestion> {
  claim every suggestion in result { is_exempt(site, suggestion.shed) }

  var found = List<Suggestion>()
  if needs_no_permit(site, shed) { return found }
  moved = nearest_place(site, shed, anywhere)
  offer(edit found, site, :move, moved)
  offer(edit found, site, :trim, smallest_trim(site, shed))
  offer(edit found, site, :lower, least_lowering(site, shed))
  offer(edit found, site, :overhang, longest_overhang(site, shed))
  offer(edit found, site, :turn, worthwhile_turn(site, shed, moved))
  if found.size < 2 {
    offer(edit found, site, :mix, worthwhile_mix(site, shed, found))
  }

  found.sort_by(it => it.effort(shed))
  found
}

fn offer(edit found: List<Suggestion>, site: Site, way: Way, candidate: Shed?) {
  proved require every suggestion in found { is_exempt(site, suggestion.shed) }
  proved require if candidate is some(shed) { is_exempt(site, shed) }
  claim every suggestion in found { is_exempt(site, suggestion.shed) }

  if candidate is some(shed) { found.push(Suggestion { way, shed }) }
}

// Roughly how much has changed, in centimetres.
fn Suggestion.effort(self, before: Shed) -> Int {
  match @way {
    :move => travel(before, @shed)
    :trim => girth(before) - girth(@shed)
    :lower => drop(before, @shed)
    :overhang => before.roof.overhang - @shed.roof.overhang
    :turn => travel(before, @shed) + turn_effort
    :mix => mixed_effort(before, @shed)
  }
}

// Lost room is missed for good, so it counts for twice as much as a move.
fn mixed_effort(before: Shed, after: Shed) -> Int {
  travel(before, after) + 2 * (girth(before) - girth(after) + drop(before, after))
}

fn drop(before: Shed, after: Shed) -> Int {
  max(before.roof.eaves - after.roof.eaves, before.roof.height(:peak) - after.roof.height(:peak))
}

// How far the shed's middle goes, to the nearest centimetre.
fn travel(before: Shed, after: Shed) -> Int {
  start = resized(before, after.width, after.depth)
  F64(distance_squared(start, after.x, after.y)).sqrt().round().to_int_clamped(0, 2 * max_lot_side)
}

// Changes the size and leaves the middle where it was, as nearly as it can.
pub fn resized(shed: Shed, width: ShedSide, depth: ShedSide) -> Shed {
  x = on_the_map(shed.x + (shed.width - width) / 2)
  y = on_the_map(shed.y + (shed.depth - depth) / 2)
  Shed { ..shed, x, y, width, depth }
}

fn on_the_map(position: Int) -> Position { position.clamp(0, max_lot_side) }

// A quarter turn clockwise.
pub fn turned(shed: Shed) -> Shed {
  roof = Roof { ..shed.roof, facing: shed.roof.facing.turned() }
  Shed { ..resized(shed, shed.depth, shed.width), roof }
}

// A turn is only offered if it saves a third of the plain move.
fn worthwhile_turn(site: Site, shed: Shed, moved: Shed?) -> Shed? {
  claim if result is some(found) { is_exempt(site, found) }

  var best: Shed? = none, facing = shed
  for _ in 0..3 {
    facing = turned(facing)
    start = Shed { ..resized(shed, facing.width, facing.depth), roof: facing.roof }
    placed = nearest_place(site, start, anywhere) else continue
    if best is some(rival) and travel(shed, rival) <= travel(shed, placed) { continue }
    if moved is some(plain) and travel(shed, placed) * 3 > travel(shed, plain) * 2 { continue }
    best = placed
  }

  best
}

// A mix has to be less trouble than the single changes that were found.
fn worthwhile_mix(site: Site, shed: Shed, singles: [Suggestion]) -> Shed? {
  claim if result is some(found) { is_exempt(site, found) }

  mix = try best_mix(site, shed)
  if singles.any(it => it.effort(shed) <= mixed_effort(shed, mix)) { none } else { mix }
}

// Tries ever smaller walls under a few roofs, each at its nearest place. Unlike a move or a trim,
// this is a good answer and may not be the best one.
fn best_mix(site: Site, shed: Shed) -> Shed? {
  claim if result is some(found) { is_exempt(site, found) }

  lowest = capped(shed, height_at_boundary, height_at_boundary)
  last_resort = with_overhang(resized(lowest, min_shed_side, min_shed_side), 0)
  var best = try nearest_place(site, last_resort, anywhere)
  for start in [capped(shed, height_cap, height_cap), under_the_limit(site.lot, shed), lowest] {
    for smaller in ever_smaller(start) {
      radius = mixed_effort(shed, best) - mixed_effort(shed, smaller)
      if radius < 0 { break }
      placed = nearest_place(site, smaller, around(smaller, radius)) else continue
      if mixed_effort(shed, placed) < mixed_effort(shed, best) { best = placed }
    }
  }

  best
}

// The shed, and then each step on the way to the smallest. A step comes off the longer side.
fn ever_smaller(shed: Shed) -> List<Shed> {
  var steps: List<Shed> = [shed], width = shed.width, depth = shed.depth
  while max(width, depth) > min_shed_side {
    if width >= depth {
      width = max(width - shrink_step, min_shed_side)
    } else {
      depth = max(depth - shrink_step, min_shed_side)
    }

    steps.push(resized(shed, width, depth))
  }

  steps
}

fn around(shed: Shed, radius: Int) -> Patch {
  Patch {
    min_x: on_the_map(shed.x - radius),
    max_x: on_the_map(shed.x + radius),
    min_y: on_the_map(shed.y - radius),
    max_y: on_the_map(shed.y + radius),
  }
}
