// Finds the trim in round figures that falls the fewest centimetres short of the exact one.
import ./figures { departure, round_figures }
import ./moving { nearest_place }
import ./plan { Plan, Shed, ShedSide, min_shed_side }
import ./reshaping { on_the_map }
import ./trimming { girth, inside }

pub fn round_trim(current: Plan, exact: Shed) -> Shed? {
  (site, needs, typed) = (current.site, current.needs, current.shed)
  depths = round_figures(min_shed_side, exact.depth, typed.depth)
  var best: Shed? = none
  for width in round_figures(min_shed_side, exact.width, typed.width) {
    for depth in depths {
      // No trim leaves more than the exact one.
      if width + depth > girth(exact) or is_as_near(typed, exact, best, width, depth) { continue }
      start = like_exact(typed, exact, width, depth)
      if nearest_place(site, needs, start, inside(typed, width, depth)) is some(trim) { best = trim }
    }
  }

  best
}

// Of two that fall as far short, the larger is the nearer, so that nothing comes off needlessly.
fn is_as_near(typed: Shed, exact: Shed, best: Shed?, width: Int, depth: Int) -> Bool {
  trim = best else return false
  (own, other) = (shortfall(typed, exact, trim.width, trim.depth), shortfall(typed, exact, width, depth))
  own < other or (own == other and girth(trim) >= width + depth)
}

fn shortfall(typed: Shed, exact: Shed, width: Int, depth: Int) -> Int {
  departure(min(width, exact.width), exact.width, typed.width)
    + departure(min(depth, exact.depth), exact.depth, typed.depth)
}

// The exact trim at this size. A left or a front wall that came in takes up the difference, and
// otherwise the right or the rear one does, so that a wall that stayed still does.
fn like_exact(typed: Shed, exact: Shed, width: ShedSide, depth: ShedSide) -> Shed {
  x = if exact.x > typed.x { on_the_map(exact.x + exact.width - width) } else { exact.x }
  y = if exact.y > typed.y { on_the_map(exact.y + exact.depth - depth) } else { exact.y }
  Shed { ..typed, x, y, width, depth }
}
