// Finds the nearest place that passes, of those whose distances from the boundaries are round.
//
// It asks for the nearest place of all. If that isn't round, it cuts a strip round it out of the
// ground, as wide as has no round place in it, and asks again on each side.
import ./figures { Tape, round_step, stands_round }
import ./geometry { Side }
import ./moving { Region, around, is_as_short_a_move, is_passing_move, nearer_place }
import ./plan { Plan, Position, Shed }
import ./zoning { wall_distance }

fn has_typed_distance(current: Plan, shed: Shed, side: Side) -> Bool {
  wall_distance(current.site.lot, shed, side) == wall_distance(current.site.lot, current.shed, side)
}

pub spec fn is_round_place(current: Plan, start: Shed, within: Region, placed: Shed) -> Bool {
  is_passing_move(current.site, current.needs, start, within, placed)
    and stands_round(current.site.lot, current.shed, placed)
}

// It has each of `start`'s distances that the exact suggestion left alone.
pub spec fn is_in_line(current: Plan, exact: Shed, start: Shed, placed: Shed) -> Bool {
  (flank, end) = exact.nearest_boundaries(current.site.lot)
  (placed.x == start.x or not has_typed_distance(current, exact, flank))
    and (placed.y == start.y or not has_typed_distance(current, exact, end))
}

pub spec fn is_as_good_a_place(
  current: Plan,
  exact: Shed,
  start: Shed,
  placed: Shed,
  other: Shed,
) -> Bool {
  if is_in_line(current, exact, start, placed) == is_in_line(current, exact, start, other) {
    is_as_short_a_move(start, placed, other.x, other.y)
  } else {
    is_in_line(current, exact, start, placed)
  }
}

// The round place that's nearest to `start`, which has the distances of the `exact` suggestion. A
// distance that it left alone stays, unless no place passes with it.
pub fn round_place(current: Plan, exact: Shed, start: Shed, within: Region) -> Shed? {
  proved require within.has(start.x, start.y)
  claim if result is some(placed) { is_round_place(current, start, within, placed) }
  claim every other: Shed {
    if is_round_place(current, start, within, other) {
      result is some(placed) and is_as_good_a_place(current, exact, start, placed, other)
    }
  }

  (flank, end) = exact.nearest_boundaries(current.site.lot)
  var line = within
  if has_typed_distance(current, exact, flank) {
    line = Region { ..line, min_x: start.x, max_x: start.x }
  }

  if has_typed_distance(current, exact, end) {
    line = Region { ..line, min_y: start.y, max_y: start.y }
  }

  if nearest_round_place(current, start, line) is some(placed) { return placed }
  if line == within { none } else { nearest_round_place(current, start, within) }
}

spec fn no_round_place_is_nearer(current: Plan, start: Shed, region: Region, best: Shed?) -> Bool {
  every other: Shed {
    if is_round_place(current, start, region, other) {
      is_as_short_a_move(start, best, other.x, other.y)
    }
  }
}

fn nearest_round_place(current: Plan, start: Shed, within: Region) -> Shed? {
  proved require within.has(start.x, start.y)
  claim if result is some(placed) { is_round_place(current, start, within, placed) }
  claim no_round_place_is_nearer(current, start, within, result)

  // There's nearly always a place close by, and then the rest of the lot is dropped at once.
  close = around(start, round_step)
  nearby = Region {
    min_x: max(within.min_x, close.min_x),
    max_x: min(within.max_x, close.max_x),
    min_y: max(within.min_y, close.min_y),
    max_y: min(within.max_y, close.max_y),
  }

  search(current, start, within, search(current, start, nearby, none))
}

// Returns the nearest round place in the region if that passes and beats `best`, and otherwise
// `best`.
fn search(current: Plan, start: Shed, region: Region, best: Shed?) -> Shed? {
  claim result == best
    or (result is some(placed) and is_round_place(current, start, region, placed))
  claim if best is some(earlier) { is_as_short_a_move(start, result, earlier.x, earlier.y) }
  claim no_round_place_is_nearer(current, start, region, result)
  decreases region.max_x - region.min_x + region.max_y - region.min_y

  found = nearer_place(current.site, current.needs, start, region, best) else return best
  if some(found) == best { return best }

  (lot, typed) = (current.site.lot, current.shed)
  (across, along) = (Tape(lot, typed, start, :left), Tape(lot, typed, start, :front))
  var nearest = best
  if not across.is_round_at(found.x) {
    if last_round(across, region.min_x, found.x) is some(max_x) {
      nearest = search(current, start, Region { ..region, max_x }, nearest)
    }

    if first_round(across, found.x, region.max_x) is some(min_x) {
      nearest = search(current, start, Region { ..region, min_x }, nearest)
    }
  } else if not along.is_round_at(found.y) {
    if last_round(along, region.min_y, found.y) is some(max_y) {
      nearest = search(current, start, Region { ..region, max_y }, nearest)
    }

    if first_round(along, found.y, region.max_y) is some(min_y) {
      nearest = search(current, start, Region { ..region, min_y }, nearest)
    }
  } else {
    nearest = found
  }

  nearest
}

fn first_round(tape: Tape, from: Position, to: Position) -> Position? {
  claim if result is some(first) { from <= first <= to and tape.is_round_at(first) }
  claim every at in from..=to {
    if tape.is_round_at(at) { result is some(first) and first <= at }
  }

  for position in from..=to {
    if tape.is_round_at(position) { return position }
  }

  none
}

fn last_round(tape: Tape, from: Position, to: Position) -> Position? {
  claim if result is some(last) { from <= last <= to and tape.is_round_at(last) }
  claim every at in from..=to {
    if tape.is_round_at(at) { result is some(last) and last >= at }
  }

  for position in reverse from..=to {
    if tape.is_round_at(position) { return position }
  }

  none
}
