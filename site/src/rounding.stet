// The suggestions in round figures, each as near to its exact one as it can be.
import ./figures { has_round_sizes, is_in_round_figures, is_round, rounded_down }
import ./geometry { Side }
import ./lowering { capped, least_lowering, with_overhang }
import ./moving { anywhere }
import ./needs { is_usable, will_do }
import ./plan { Plan, Shed }
import ./round_mixing { round_mix }
import ./round_moving { is_as_good_a_place, round_place }
import ./round_trimming { round_trim }
import ./suggestions {
  Suggestion, Way, is_as_named, is_least_of_its_kind, is_no_more_than, suggestions,
}

// One that can't be rounded stays as it is, since it may be her only way. The smallest change still
// comes first.
pub fn round_suggestions(current: Plan) -> List<Suggestion> {
  spec exact = suggestions(current.site, current.needs, current.shed)
  claim never panics except ["deep recursion"]
  claim terminates
  claim every it in result { is_usable(current.site, current.needs, it.shed) }
  claim every it in result {
    is_as_named(current.shed, it) and is_no_more_than(current.shed, it.shed)
  }

  claim every i in 1..result.size {
    result[i - 1].effort(current.shed) <= result[i].effort(current.shed)
  }

  // None is lost or added, so the box can't change whether she's told that nothing will do.
  claim result.size == exact.size
  claim every it in exact {
    any shown in result { stands_for(current, it, shown) }
  }

  claim every shown in result {
    any it in exact { stands_for(current, it, shown) }
  }

  suggestions(current.site, current.needs, current.shed)
    .map(it => Suggestion { ..it, shed: rounded(current, it) else it.shed })
    .sorted_by(it => it.effort(current.shed))
}

spec fn stands_for(current: Plan, exact: Suggestion, shown: Suggestion) -> Bool {
  shown.way == exact.way
    and (shown == exact or is_rounding(current, exact, shown.shed))
    and (shown == exact or not is_in_round_figures(current, exact))
    and is_nearest(
      current,
      exact,
      if is_in_round_figures(current, shown) { some(shown.shed) } else { none },
    )
}

// It's the same kind of change, in round figures, and will do.
spec fn is_rounding(current: Plan, exact: Suggestion, shed: Shed) -> Bool {
  other = Suggestion { way: exact.way, shed }
  shed.roof.facing == exact.shed.roof.facing
    and is_as_named(current.shed, other)
    and is_in_round_figures(current, other)
    and is_usable(current.site, current.needs, shed)
}

// So if nothing is found, there's no rounding. A mix only has to be a good one.
spec fn is_nearest(current: Plan, exact: Suggestion, found: Shed?) -> Bool {
  every other: Shed {
    if exact.way != :mix and is_rounding(current, exact, other) {
      found is some(it)
        and is_as_near_a_rounding(current, exact, it, other)
        and (leaves_alone(current, exact, it) or not leaves_alone(current, exact, other))
    }
  }
}

// Each of her figures that the exact suggestion has, this shed has too. It doesn't use the
// searches' own helpers, so that a slip in one of those is refused here.
spec fn leaves_alone(current: Plan, exact: Suggestion, shed: Shed) -> Bool {
  (typed, told, bounds) = (current.shed, exact.shed, current.site.lot.bounds())
  flank: Side = if 2 * told.x + told.width > bounds.right { :right } else { :left }
  end: Side = if 2 * told.y + told.depth > bounds.rear { :rear } else { :front }
  (told.width != typed.width or shed.width == typed.width)
    and (told.depth != typed.depth or shed.depth == typed.depth)
    and (told.roof.eaves != typed.roof.eaves or shed.roof.eaves == typed.roof.eaves)
    and (told.roof.peak != typed.roof.peak or shed.roof.peak == typed.roof.peak)
    and (told.roof.overhang != typed.roof.overhang or shed.roof.overhang == typed.roof.overhang)
    and every side in [flank, end] {
      distance = bounds.distance_inside(typed.walls(), side)
      exact.way == :trim
        or bounds.distance_inside(told.walls(), side) != distance
        or bounds.distance_inside(shed.walls(), side) == distance
    }
}

spec fn is_as_near_a_rounding(current: Plan, exact: Suggestion, found: Shed, other: Shed) -> Bool {
  match exact.way {
    :lower => found.roof.eaves >= other.roof.eaves and found.roof.peak >= other.roof.peak
    :overhang => found.roof.overhang >= other.roof.overhang
    :move | :turn => is_as_good_a_place(current, exact.shed, exact.shed, found, other)
    :trim =>
      round_trimming.is_as_near_a_trim(current.shed, exact.shed, found, other.width, other.depth)
    :mix => false
  }
}

// It's none if no round figures were found that keep both the rules and her needs.
fn rounded(current: Plan, exact: Suggestion) -> Shed? {
  proved require suggestions(current.site, current.needs, current.shed).has(exact)
  claim if result is some(shed) { is_rounding(current, exact, shed) }
  claim if is_in_round_figures(current, exact) { result == some(exact.shed) }
  claim is_nearest(current, exact, result)

  // The exact suggestion is the least of its kind, so no round one can be less.
  proof is_least_of_its_kind(current.site, current.needs, current.shed, exact)

  if is_in_round_figures(current, exact) { return exact.shed }
  match exact.way {
    :lower => round_lowering(current)
    :overhang => round_overhang(current)
    :move | :turn => round_place(current, exact.shed, exact.shed, anywhere)
    :trim => round_trim(current, exact.shed)
    :mix => round_mix(current, exact.shed)
  }
}

spec fn is_round_change(current: Plan, way: Way, shed: Shed) -> Bool {
  is_as_named(current.shed, Suggestion { way, shed })
    and has_round_sizes(current.shed, shed)
    and is_usable(current.site, current.needs, shed)
}

fn round_lowering(current: Plan) -> Shed? {
  claim if result is some(lower) { is_round_change(current, :lower, lower) }
  claim every other: Shed {
    if is_round_change(current, :lower, other) {
      result is some(lower)
        and lower.roof.eaves >= other.roof.eaves
        and lower.roof.peak >= other.roof.peak
    }
  }

  (site, needs, typed) = (current.site, current.needs, current.shed)
  most = (try least_lowering(site, needs, typed)).roof
  (eaves, peak) =
    (rounded_down(most.eaves, typed.roof.eaves), rounded_down(most.peak, typed.roof.peak))
  lower = capped(typed, eaves, peak)
  if will_do(site, needs, lower) { lower } else { none }
}

fn round_overhang(current: Plan) -> Shed? {
  claim if result is some(cut) { is_round_change(current, :overhang, cut) }
  claim every other: Shed {
    if is_round_change(current, :overhang, other) {
      result is some(cut) and cut.roof.overhang >= other.roof.overhang
    }
  }

  typed = current.shed
  for overhang in reverse 0..=typed.roof.overhang {
    cut = with_overhang(typed, overhang)
    if is_round(overhang, typed.roof.overhang) and will_do(current.site, current.needs, cut) {
      return cut
    }
  }

  none
}
