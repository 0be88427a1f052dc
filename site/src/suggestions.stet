// The alternatives that are offered for a shed that needs a permit, or stands on a patch.
import ./lowering { capped, least_lowering, longest_overhang, under_the_limit }
import ./moving { anywhere, around, distance_squared, nearest_place }
import ./needs { is_big_enough, is_usable, will_do }
import ./paring { least_sizes, lowest, no_cut_will_do, nothing_will_do, pared }
import ./plan { Needs, Roof, Shed, ShedSide, Site, max_lot_side }
import ./reshaping { faced, resized, turns }
import ./restoring { is_cut_down, needs_every_cut, restored }
import ./trimming { girth, smallest_trim }
import ./zoning { height_cap }

pub type Way = move | trim | lower | overhang | turn | mix
pub data Suggestion { key way: Way, shed: Shed }

// When ranking, a turn counts as a move of this many centimetres.
const turn_effort = 50

// A mix of changes shrinks the walls by this many centimetres at a time.
const shrink_step = 10

// The smallest change comes first.
pub fn suggestions(site: Site, needs: Needs, shed: Shed) -> List<Suggestion> {
  claim never panics except ["deep recursion"]
  claim terminates
  claim every suggestion in result { is_usable(site, needs, suggestion.shed) }
  claim every suggestion in result { is_as_named(shed, suggestion) }
  claim every way: Way { result.count(it => it.way == way) <= 1 }
  claim every i in 1..result.size { result[i - 1].effort(shed) <= result[i].effort(shed) }
  claim if result.size > 2 { result.all(it => it.way != :mix) }
  claim if is_usable(site, needs, shed) { result.is_empty() }

  // She's never told to build anything larger or higher than she asked for.
  claim every it in result { is_no_more_than(shed, it.shed) }
  claim if not is_big_enough(needs, shed) { result.is_empty() }

  // If one kind of change can keep both the rules and her needs, the least such change is on the
  // list.
  claim if not is_usable(site, needs, shed) { has_each_least(site, needs, shed, result) }

  // A mix takes off nothing that could have stayed, and only turns the shed if it has to.
  claim every it in result {
    if it.way == :mix { is_passing_mix(site, needs, shed, it.shed) }
  }

  // The list is only empty if no moving, turning and cutting down will do.
  claim if result.is_empty() and not is_usable(site, needs, shed) {
    nothing_will_do(site, needs, shed)
  }

  var found = List<Suggestion>()
  if will_do(site, needs, shed) or not is_big_enough(needs, shed) { return found }

  // Each of the first four searches finds the least change of its kind, and nothing is taken off
  // the list afterward.
  moved = nearest_place(site, needs, shed, anywhere)
  offer(edit found, site, needs, :move, moved)
  prove has_the_least(site, needs, shed, :move, found)
  offer(edit found, site, needs, :trim, smallest_trim(site, needs, shed))
  prove has_the_least(site, needs, shed, :trim, found)
  offer(edit found, site, needs, :lower, least_lowering(site, needs, shed))
  prove has_the_least(site, needs, shed, :lower, found)
  offer(edit found, site, needs, :overhang, longest_overhang(site, needs, shed))
  prove has_the_least(site, needs, shed, :overhang, found)
  spec singles = found
  offer(edit found, site, needs, :turn, worthwhile_turn(site, needs, shed, moved))
  if found.size < 2 {
    offer(edit found, site, needs, :mix, worthwhile_mix(site, needs, shed, found))
  }

  prove every way: Way { found.count(it => it.way == way) <= 1 }
  found.sort_by(it => it.effort(shed))
  proof least_stay_listed(site, needs, shed, singles, found)

  // No kind of change adds anything.
  prove every it in found {
    if is_as_named(shed, it) { is_no_more_than(shed, it.shed) }
  } by {
    cases it.way
  }

  found
}

pub spec fn is_no_more_than(before: Shed, after: Shed) -> Bool {
  max(after.width, after.depth) <= max(before.width, before.depth)
    and min(after.width, after.depth) <= min(before.width, before.depth)
    and after.roof.eaves <= before.roof.eaves
    and after.roof.peak <= before.roof.peak
    and after.roof.overhang <= before.roof.overhang
}

// A suggestion changes only what its name says. These don't use the searches' own helpers, so that
// a slip in one of those is refused here.
pub spec fn is_as_named(before: Shed, suggestion: Suggestion) -> Bool {
  is_change(before, suggestion.way, suggestion.shed)
}

spec fn is_change(before: Shed, way: Way, after: Shed) -> Bool {
  (old_roof, roof) = (before.roof, after.roof)
  match way {
    :move => after == Shed { ..before, x: after.x, y: after.y }
    :trim => roof == old_roof
      and before.x <= after.x
      and after.x + after.width <= before.x + before.width
      and before.y <= after.y
      and after.y + after.depth <= before.y + before.depth
    :lower => lowering.is_lowering(before, after)
    :overhang => roof.overhang <= old_roof.overhang
      and after == Shed { ..before, roof: Roof { ..old_roof, overhang: roof.overhang } }
    :turn => roof == Roof { ..old_roof, facing: roof.facing }
      and roof.facing != old_roof.facing
      and if roof.facing.is_flank() == old_roof.facing.is_flank() {
        after.width == before.width and after.depth == before.depth
      } else {
        after.width == before.depth and after.depth == before.width
      }
    :mix => is_cut_down(faced(before, roof.facing), after)
  }
}

spec fn has_each_least(site: Site, needs: Needs, before: Shed, list: [Suggestion]) -> Bool {
  has_the_least(site, needs, before, :move, list)
    and has_the_least(site, needs, before, :trim, list)
    and has_the_least(site, needs, before, :lower, list)
    and has_the_least(site, needs, before, :overhang, list)
}

// There's only one of each kind on the list, so it's the least.
pub proof fn is_least_of_its_kind(site: Site, needs: Needs, before: Shed, it: Suggestion) {
  require suggestions(site, needs, before).has(it)
  claim every other: Shed {
    if it.way is not :turn | :mix
        and is_change(before, it.way, other)
        and is_usable(site, needs, other) {
      is_as_small(before, it, other)
    }
  }
}

proof fn least_stay_listed(
  site: Site,
  needs: Needs,
  before: Shed,
  earlier: [Suggestion],
  later: [Suggestion],
) {
  require has_each_least(site, needs, before, earlier) and every it in earlier { later.has(it) }
  claim has_each_least(site, needs, before, later)
}

spec fn has_the_least(
  site: Site,
  needs: Needs,
  before: Shed,
  way: Way,
  list: [Suggestion],
) -> Bool {
  every other: Shed {
    if is_change(before, way, other) and is_usable(site, needs, other) {
      any it in list { it.way == way and is_as_small(before, it, other) }
    }
  }
}

spec fn is_as_small(before: Shed, suggestion: Suggestion, other: Shed) -> Bool {
  after = suggestion.shed
  match suggestion.way {
    :move => line_squared(before, after) <= line_squared(before, other)
    :trim => after.width + after.depth >= other.width + other.depth
    :lower => after.roof.eaves >= other.roof.eaves
      and (after.roof.shape == :flat or after.roof.peak >= other.roof.peak)
    :overhang => after.roof.overhang >= other.roof.overhang
    :turn | :mix => false
  }
}

spec fn line_squared(from: Shed, to: Shed) -> Int {
  (to.x - from.x) * (to.x - from.x) + (to.y - from.y) * (to.y - from.y)
}

fn offer(edit found: List<Suggestion>, site: Site, needs: Needs, way: Way, candidate: Shed?) {
  proved require every suggestion in found { is_usable(site, needs, suggestion.shed) }
  proved require if candidate is some(shed) { is_usable(site, needs, shed) }
  claim every suggestion in found { is_usable(site, needs, suggestion.shed) }

  if candidate is some(shed) { found.push(Suggestion { way, shed }) }
}

// Roughly how much has changed, in centimetres.
pub fn Suggestion.effort(self, before: Shed) -> Int {
  match @way {
    :move => travel(before, @shed)
    :trim => girth(before) - girth(@shed)
    :lower => drop(before, @shed)
    :overhang => before.roof.overhang - @shed.roof.overhang
    :turn => travel(before, @shed) + turn_effort
    :mix => mixed_effort(before, @shed)
  }
}

// Lost room is missed for good, so it counts for twice as much as a move.
fn mixed_effort(before: Shed, after: Shed) -> Int {
  overhang = before.roof.overhang - after.roof.overhang
  turn = if after.roof.facing == before.roof.facing { 0 } else { turn_effort }
  travel(before, after) + turn + 2 * (girth(before) - girth(after) + drop(before, after) + overhang)
}

fn drop(before: Shed, after: Shed) -> Int {
  max(before.roof.eaves - after.roof.eaves, before.roof.height(:peak) - after.roof.height(:peak))
}

// How far the shed's middle goes, to the nearest centimetre.
fn travel(before: Shed, after: Shed) -> Int {
  start = resized(before, after.width, after.depth)
  F64(distance_squared(start, after.x, after.y)).sqrt().round().to_int_clamped(0, 2 * max_lot_side)
}

// A turn is only offered if it saves a third of the plain move.
fn worthwhile_turn(site: Site, needs: Needs, shed: Shed, moved: Shed?) -> Shed? {
  claim if result is some(found) {
    is_usable(site, needs, found) and is_change(shed, :turn, found)
  }

  var best: Shed? = none
  for start in turns(shed) {
    placed = nearest_place(site, needs, start, anywhere) else continue
    if best is some(rival) and travel(shed, rival) <= travel(shed, placed) { continue }
    if moved is some(plain) and travel(shed, placed) * 3 > travel(shed, plain) * 2 { continue }
    best = placed
  }

  best
}

// A mix has to be less trouble than the single changes that were found.
fn worthwhile_mix(site: Site, needs: Needs, shed: Shed, singles: [Suggestion]) -> Shed? {
  claim if result is some(found) { is_passing_mix(site, needs, shed, found) }
  claim if result is none and singles.is_empty() { nothing_will_do(site, needs, shed) }

  mix = try (best_mix(site, needs, shed) else turned_mix(site, needs, shed))
  if singles.any(it => it.effort(shed) <= mixed_effort(shed, mix)) { none } else { mix }
}

spec fn is_passing_mix(site: Site, needs: Needs, shed: Shed, mix: Shed) -> Bool {
  is_passing_cut(site, needs, faced(shed, mix.roof.facing), mix)
    and (mix.roof.facing == shed.roof.facing or no_cut_will_do(site, needs, shed))
}

spec fn is_passing_cut(site: Site, needs: Needs, shed: Shed, cut: Shed) -> Bool {
  is_usable(site, needs, cut) and is_cut_down(shed, cut) and needs_every_cut(site, needs, shed, cut)
}

fn turned_mix(site: Site, needs: Needs, shed: Shed) -> Shed? {
  proved require no_cut_will_do(site, needs, shed)
  claim if result is some(found) { is_passing_mix(site, needs, shed, found) }
  claim if result is none { nothing_will_do(site, needs, shed) }

  turns(shed).filter_map(it => best_mix(site, needs, it)).min_by(mix => mixed_effort(shed, mix))
}

// Unlike a move or a trim, this is a good answer and may not be the best.
fn best_mix(site: Site, needs: Needs, shed: Shed) -> Shed? {
  claim if result is some(found) { is_passing_cut(site, needs, shed, found) }
  claim if result is none { no_cut_will_do(site, needs, shed) }

  least_sizes(needs)
    .filter_map(((width, depth)) => pared(site, needs, shed, width, depth))
    .map(last_resort => improved(site, needs, shed, last_resort))
    .min_by(mix => mixed_effort(shed, mix))
}

// Tries ever smaller walls under a few roofs, each at its nearest place, and gives the best of them
// back all that it can have.
fn improved(site: Site, needs: Needs, shed: Shed, last_resort: Shed) -> Shed {
  proved require is_usable(site, needs, last_resort) and is_cut_down(shed, last_resort)
  claim is_passing_cut(site, needs, shed, result)

  var best = restored(site, needs, shed, last_resort)
  starts = [
    capped(shed, height_cap, height_cap),
    under_the_limit(site.lot, shed),
    lowest(needs, shed),
  ]
  for start in starts {
    for smaller in ever_smaller(start, last_resort.width, last_resort.depth) {
      radius = mixed_effort(shed, best) - mixed_effort(shed, smaller)
      if radius < 0 { break }
      placed = nearest_place(site, needs, smaller, around(smaller, radius)) else continue
      if mixed_effort(shed, placed) < mixed_effort(shed, best) { best = placed }
    }
  }

  restored(site, needs, shed, best)
}

// The shed, and then each step on the way to the least size. A step comes off the longer side,
// while that has any to give.
fn ever_smaller(shed: Shed, least_width: ShedSide, least_depth: ShedSide) -> List<Shed> {
  claim every step in result { is_cut_down(shed, step) }

  var steps: List<Shed> = [shed], width = shed.width, depth = shed.depth
  while width > least_width or depth > least_depth {
    decreases width + depth

    if depth <= least_depth or (width > least_width and width >= depth) {
      width = max(width - shrink_step, least_width)
    } else {
      depth = max(depth - shrink_step, least_depth)
    }

    steps.push(resized(shed, width, depth))
  }

  steps
}
