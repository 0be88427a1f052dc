// The suggestions in round figures, each as near to its exact one as it can be.
import ./figures { is_in_round_figures, is_round, rounded_down }
import ./lowering { capped, least_lowering, with_overhang }
import ./moving { anywhere }
import ./needs { will_do }
import ./plan { Plan, Shed }
import ./round_mixing { round_mix }
import ./round_moving { round_place }
import ./round_trimming { round_trim }
import ./suggestions { Suggestion, suggestions }

// One that can't be rounded stays as it is, since it may be her only way. The smallest change still
// comes first.
pub fn round_suggestions(current: Plan) -> List<Suggestion> {
  suggestions(current.site, current.needs, current.shed)
    .map(it => Suggestion { ..it, shed: rounded(current, it) else it.shed })
    .sorted_by(it => it.effort(current.shed))
}

// It's none if no round figures were found that keep both the rules and her needs.
fn rounded(current: Plan, exact: Suggestion) -> Shed? {
  if is_in_round_figures(current, exact) { return exact.shed }
  match exact.way {
    :lower => round_lowering(current)
    :overhang => round_overhang(current)
    :move | :turn => round_place(current, exact.shed, exact.shed, anywhere)
    :trim => round_trim(current, exact.shed)
    :mix => round_mix(current, exact.shed)
  }
}

fn round_lowering(current: Plan) -> Shed? {
  (site, needs, typed) = (current.site, current.needs, current.shed)
  most = (try least_lowering(site, needs, typed)).roof
  (eaves, peak) =
    (rounded_down(most.eaves, typed.roof.eaves), rounded_down(most.peak, typed.roof.peak))
  lower = capped(typed, eaves, peak)
  if will_do(site, needs, lower) { lower } else { none }
}

fn round_overhang(current: Plan) -> Shed? {
  typed = current.shed
  for overhang in reverse 0..=typed.roof.overhang {
    cut = with_overhang(typed, overhang)
    if is_round(overhang, typed.roof.overhang) and will_do(current.site, current.needs, cut) {
      return cut
    }
  }

  none
}
