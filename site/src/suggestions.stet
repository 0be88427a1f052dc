// The alternatives that are offered for a shed that needs a permit.
import ./lowering { capped, least_lowering, longest_overhang, under_the_limit, with_overhang }
import ./moving { Region, anywhere, distance_squared, nearest_place }
import ./plan { Position, Roof, Shed, ShedSide, Site, max_lot_side, min_shed_side }
import ./restoring { is_cut_down, needs_every_cut, restored }
import ./trimming { girth, smallest_trim }
import ./zoning { height_at_boundary, height_cap, is_exempt, needs_no_permit }

pub type Way = move | trim | lower | overhang | turn | mix
pub data Suggestion { key way: Way, shed: Shed }

// When ranking, a turn counts as a move of this many centimetres.
const turn_effort = 50

// A mix of changes shrinks the walls by this many centimetres at a time.
const shrink_step = 10

// The smallest change comes first.
pub fn suggestions(site: Site, shed: Shed) -> List<Suggestion> {
  claim never panics except ["deep recursion"]
  claim terminates
  claim every suggestion in result { is_exempt(site, suggestion.shed) }
  claim every suggestion in result { is_as_named(shed, suggestion) }
  claim every way: Way { result.count(it => it.way == way) <= 1 }
  claim every i in 1..result.size { result[i - 1].effort(shed) <= result[i].effort(shed) }
  claim if result.size > 2 { result.all(it => it.way != :mix) }
  claim if is_exempt(site, shed) { result.is_empty() }

  // If one kind of change can avoid the permit, the least such change is on the list.
  claim if not is_exempt(site, shed) { has_each_least(site, shed, result) }

  // A mix takes off nothing that could have stayed.
  claim every it in result {
    if it.way == :mix { needs_every_cut(site, shed, it.shed) }
  }

  // The page only says that nothing will do if no shed at all can stand on this lot.
  claim if result.is_empty() and not is_exempt(site, shed) { has_no_room(site) }

  var found = List<Suggestion>()
  if needs_no_permit(site, shed) { return found }

  // Each of the first four searches finds the least change of its kind, and nothing is taken off
  // the list afterward.
  moved = nearest_place(site, shed, anywhere)
  offer(edit found, site, :move, moved)
  prove has_the_least(site, shed, :move, found)
  offer(edit found, site, :trim, smallest_trim(site, shed))
  prove has_the_least(site, shed, :trim, found)
  offer(edit found, site, :lower, least_lowering(site, shed))
  prove has_the_least(site, shed, :lower, found)
  offer(edit found, site, :overhang, longest_overhang(site, shed))
  prove has_the_least(site, shed, :overhang, found)
  spec singles = found
  offer(edit found, site, :turn, worthwhile_turn(site, shed, moved))
  if found.size < 2 {
    offer(edit found, site, :mix, worthwhile_mix(site, shed, found))
  }

  prove every way: Way { found.count(it => it.way == way) <= 1 }
  found.sort_by(it => it.effort(shed))
  proof least_stay_listed(site, shed, singles, found)
  found
}

spec fn has_no_room(site: Site) -> Bool {
  every shed: Shed { not is_exempt(site, shed) }
}

// A suggestion changes only what its name says. These don't use the searches' own helpers, so that
// a slip in one of those is refused here.
pub spec fn is_as_named(before: Shed, suggestion: Suggestion) -> Bool {
  is_change(before, suggestion.way, suggestion.shed)
}

spec fn is_change(before: Shed, way: Way, after: Shed) -> Bool {
  (old_roof, roof) = (before.roof, after.roof)
  match way {
    :move => after == Shed { ..before, x: after.x, y: after.y }
    :trim => roof == old_roof
      and before.x <= after.x
      and after.x + after.width <= before.x + before.width
      and before.y <= after.y
      and after.y + after.depth <= before.y + before.depth
    :lower => lowering.is_lowering(before, after)
    :overhang => roof.overhang <= old_roof.overhang
      and after == Shed { ..before, roof: Roof { ..old_roof, overhang: roof.overhang } }
    :turn => roof == Roof { ..old_roof, facing: roof.facing }
      and roof.facing != old_roof.facing
      and if roof.facing.is_flank() == old_roof.facing.is_flank() {
        after.width == before.width and after.depth == before.depth
      } else {
        after.width == before.depth and after.depth == before.width
      }
    :mix => is_cut_down(before, after)
  }
}

spec fn has_each_least(site: Site, before: Shed, list: [Suggestion]) -> Bool {
  has_the_least(site, before, :move, list)
    and has_the_least(site, before, :trim, list)
    and has_the_least(site, before, :lower, list)
    and has_the_least(site, before, :overhang, list)
}

proof fn least_stay_listed(site: Site, before: Shed, earlier: [Suggestion], later: [Suggestion]) {
  require has_each_least(site, before, earlier) and every it in earlier { later.has(it) }
  claim has_each_least(site, before, later)
}

spec fn has_the_least(site: Site, before: Shed, way: Way, list: [Suggestion]) -> Bool {
  every other: Shed {
    if is_change(before, way, other) and is_exempt(site, other) {
      any it in list { it.way == way and is_as_small(before, it, other) }
    }
  }
}

spec fn is_as_small(before: Shed, suggestion: Suggestion, other: Shed) -> Bool {
  after = suggestion.shed
  match suggestion.way {
    :move => line_squared(before, after) <= line_squared(before, other)
    :trim => after.width + after.depth >= other.width + other.depth
    :lower => after.roof.eaves >= other.roof.eaves
      and (after.roof.shape == :flat or after.roof.peak >= other.roof.peak)
    :overhang => after.roof.overhang >= other.roof.overhang
    :turn | :mix => false
  }
}

spec fn line_squared(from: Shed, to: Shed) -> Int {
  (to.x - from.x) * (to.x - from.x) + (to.y - from.y) * (to.y - from.y)
}

fn offer(edit found: List<Suggestion>, site: Site, way: Way, candidate: Shed?) {
  proved require every suggestion in found { is_exempt(site, suggestion.shed) }
  proved require if candidate is some(shed) { is_exempt(site, shed) }
  claim every suggestion in found { is_exempt(site, suggestion.shed) }

  if candidate is some(shed) { found.push(Suggestion { way, shed }) }
}

// Roughly how much has changed, in centimetres.
fn Suggestion.effort(self, before: Shed) -> Int {
  match @way {
    :move => travel(before, @shed)
    :trim => girth(before) - girth(@shed)
    :lower => drop(before, @shed)
    :overhang => before.roof.overhang - @shed.roof.overhang
    :turn => travel(before, @shed) + turn_effort
    :mix => mixed_effort(before, @shed)
  }
}

// Lost room is missed for good, so it counts for twice as much as a move.
fn mixed_effort(before: Shed, after: Shed) -> Int {
  overhang = before.roof.overhang - after.roof.overhang
  travel(before, after) + 2 * (girth(before) - girth(after) + drop(before, after) + overhang)
}

fn drop(before: Shed, after: Shed) -> Int {
  max(before.roof.eaves - after.roof.eaves, before.roof.height(:peak) - after.roof.height(:peak))
}

// How far the shed's middle goes, to the nearest centimetre.
fn travel(before: Shed, after: Shed) -> Int {
  start = resized(before, after.width, after.depth)
  F64(distance_squared(start, after.x, after.y)).sqrt().round().to_int_clamped(0, 2 * max_lot_side)
}

// Changes the size and leaves the middle where it was, as nearly as it can.
pub fn resized(shed: Shed, width: ShedSide, depth: ShedSide) -> Shed {
  x = on_the_map(shed.x + (shed.width - width) / 2)
  y = on_the_map(shed.y + (shed.depth - depth) / 2)
  Shed { ..shed, x, y, width, depth }
}

fn on_the_map(position: Int) -> Position { position.clamp(0, max_lot_side) }

// A quarter turn clockwise.
pub fn turned(shed: Shed) -> Shed {
  roof = Roof { ..shed.roof, facing: shed.roof.facing.turned() }
  Shed { ..resized(shed, shed.depth, shed.width), roof }
}

// A turn is only offered if it saves a third of the plain move.
fn worthwhile_turn(site: Site, shed: Shed, moved: Shed?) -> Shed? {
  claim if result is some(found) { is_exempt(site, found) and is_change(shed, :turn, found) }

  var best: Shed? = none, facing = shed
  for _ in 0..3 {
    facing = turned(facing)
    start = Shed { ..resized(shed, facing.width, facing.depth), roof: facing.roof }
    placed = nearest_place(site, start, anywhere) else continue
    if best is some(rival) and travel(shed, rival) <= travel(shed, placed) { continue }
    if moved is some(plain) and travel(shed, placed) * 3 > travel(shed, plain) * 2 { continue }
    best = placed
  }

  best
}

// A mix has to be less trouble than the single changes that were found.
fn worthwhile_mix(site: Site, shed: Shed, singles: [Suggestion]) -> Shed? {
  claim if result is some(found) { is_exempt(site, found) and is_change(shed, :mix, found) }
  claim if result is some(found) { needs_every_cut(site, shed, found) }
  claim if result is none and singles.is_empty() { has_no_room(site) }

  mix = try best_mix(site, shed)
  if singles.any(it => it.effort(shed) <= mixed_effort(shed, mix)) { none } else { mix }
}

// Tries ever smaller walls under a few roofs, each at its nearest place, and gives the best of them
// back all that it can have. Unlike a move or a trim, this is a good answer and may not be the
// best.
fn best_mix(site: Site, shed: Shed) -> Shed? {
  claim if result is some(found) { is_exempt(site, found) and is_change(shed, :mix, found) }
  claim if result is some(found) { needs_every_cut(site, shed, found) }
  claim if result is none {
    every other: Shed { not is_exempt(site, other) }
  }

  lowest = capped(shed, height_at_boundary, height_at_boundary)
  last_resort = with_overhang(resized(lowest, min_shed_side, min_shed_side), 0)
  var best = restored(site, shed, try nearest_place(site, last_resort, anywhere))
  for start in [capped(shed, height_cap, height_cap), under_the_limit(site.lot, shed), lowest] {
    for smaller in ever_smaller(start) {
      radius = mixed_effort(shed, best) - mixed_effort(shed, smaller)
      if radius < 0 { break }
      placed = nearest_place(site, smaller, around(smaller, radius)) else continue
      if mixed_effort(shed, placed) < mixed_effort(shed, best) { best = placed }
    }
  }

  restored(site, shed, best)
}

// The shed, and then each step on the way to the smallest. A step comes off the longer side.
fn ever_smaller(shed: Shed) -> List<Shed> {
  claim every step in result { is_change(shed, :mix, step) }

  var steps: List<Shed> = [shed], width = shed.width, depth = shed.depth
  while max(width, depth) > min_shed_side {
    decreases width + depth

    if width >= depth {
      width = max(width - shrink_step, min_shed_side)
    } else {
      depth = max(depth - shrink_step, min_shed_side)
    }

    steps.push(resized(shed, width, depth))
  }

  steps
}

fn around(shed: Shed, radius: Int) -> Region {
  Region {
    min_x: on_the_map(shed.x - radius),
    max_x: on_the_map(shed.x + radius),
    min_y: on_the_map(shed.y - radius),
    max_y: on_the_map(shed.y + radius),
  }
}
