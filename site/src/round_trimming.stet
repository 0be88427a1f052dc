// Finds the trim in round figures that falls the fewest centimetres short of the exact one.
import ./figures { departure, has_round_sizes, round_figures }
import ./moving { nearest_place }
import ./plan { Plan, Shed, ShedSide, min_shed_side }
import ./reshaping { on_the_map }
import ./trimming { girth, inside, is_passing_trim }

pub spec fn is_round_trim(current: Plan, trim: Shed) -> Bool {
  is_passing_trim(current.site, current.needs, current.shed, trim)
    and has_round_sizes(current.shed, trim)
}

pub fn round_trim(current: Plan, exact: Shed) -> Shed? {
  proved require every other: Shed {
    if is_round_trim(current, other) { girth(other) <= girth(exact) }
  }

  claim if result is some(trim) { is_round_trim(current, trim) }
  claim every other: Shed {
    if is_round_trim(current, other) {
      is_as_near_a_trim(current.shed, exact, result, other.width, other.depth)
    }
  }

  typed = current.shed
  widths = round_figures(min_shed_side, exact.width, typed.width)
  depths = round_figures(min_shed_side, exact.depth, typed.depth)
  var best: Shed? = none
  for i, width in widths {
    invariant every done in widths[..i] {
      every depth in depths { is_beaten(current, exact, best, done, depth) }
    }

    for j, depth in depths {
      invariant if best is some(trim) { is_round_trim(current, trim) }
      invariant every done in widths[..i] {
        every any_depth in depths { is_beaten(current, exact, best, done, any_depth) }
      }

      invariant every done in depths[..j] { is_beaten(current, exact, best, width, done) }

      best = nearer_trim(current, exact, width, depth, best)
    }
  }

  prove every other: Shed {
    if is_round_trim(current, other) { is_beaten(current, exact, best, other.width, other.depth) }
  } by {
    prove if is_round_trim(current, other) { widths.has(other.width) and depths.has(other.depth) }
  }

  best
}

spec fn is_beaten(current: Plan, exact: Shed, best: Shed?, width: Int, depth: Int) -> Bool {
  every other: Shed {
    if is_round_trim(current, other)
        and (other.width, other.depth) == (width, depth)
        and width + depth <= girth(exact) {
      is_as_near_a_trim(current.shed, exact, best, width, depth)
    }
  }
}

// Returns a trim of this size if one passes and beats `best`, and otherwise `best`.
fn nearer_trim(current: Plan, exact: Shed, width: ShedSide, depth: ShedSide, best: Shed?) -> Shed? {
  proved require width <= current.shed.width and depth <= current.shed.depth
  claim result == best
    or (result is some(trim)
      and is_passing_trim(current.site, current.needs, current.shed, trim)
      and (trim.width, trim.depth) == (width, depth))
  claim if best is some(earlier) {
    is_as_near_a_trim(current.shed, exact, result, earlier.width, earlier.depth)
  }

  claim is_beaten(current, exact, result, width, depth)

  // No trim leaves more than the exact one.
  typed = current.shed
  if width + depth > girth(exact) or is_as_near_a_trim(typed, exact, best, width, depth) {
    return best
  }

  start = like_exact(typed, exact, width, depth)
  trim =
    nearest_place(current.site, current.needs, start, inside(typed, width, depth)) else return best
  trim
}

// Of two that fall as far short, the larger is the nearer, so that nothing comes off needlessly.
pub fn is_as_near_a_trim(typed: Shed, exact: Shed, best: Shed?, width: Int, depth: Int) -> Bool {
  trim = best else return false
  (own, other) =
    (shortfall(typed, exact, trim.width, trim.depth), shortfall(typed, exact, width, depth))
  own < other or (own == other and girth(trim) >= width + depth)
}

fn shortfall(typed: Shed, exact: Shed, width: Int, depth: Int) -> Int {
  departure(min(width, exact.width), exact.width, typed.width)
    + departure(min(depth, exact.depth), exact.depth, typed.depth)
}

// The exact trim at this size. A left or a front wall that came in takes up the difference, and
// otherwise the right or the rear one does, so that a wall that stayed still does.
fn like_exact(typed: Shed, exact: Shed, width: ShedSide, depth: ShedSide) -> Shed {
  x = if exact.x > typed.x { on_the_map(exact.x + exact.width - width) } else { exact.x }
  y = if exact.y > typed.y { on_the_map(exact.y + exact.depth - depth) } else { exact.y }
  Shed { ..typed, x, y, width, depth }
}
