// Finds a mix in round figures that's near to the exact one. Like that, it's a good answer and may
// not be the best.
import ./figures { departure, has_round_sizes, round_figures, round_step, rounded_up, stands_round }
import ./lowering { with_overhang }
import ./moving { around }
import ./needs { is_usable, least_size }
import ./paring { lowest }
import ./plan { Needs, Plan, Position, Roof, Shed, max_lot_side, min_height, min_shed_side }
import ./reshaping { faced, on_the_map, turns }
import ./restoring { is_cut_down }
import ./round_moving { round_place }
import ./zoning { wall_distance }

// The exact mix's cuts suit its place, and may be needless anywhere else. So cutting a little more
// within this many centimetres of it comes before going further.
const close_by = 50

// The peak comes first, since the eaves can't be above it.
table Part | least: Int {
  peak     | min_height
  eaves    | min_height
  width    | min_shed_side
  depth    | min_shed_side
  overhang | 0
}

fn Part.of_shed(self, shed: Shed) -> Int {
  match self {
    :peak => shed.roof.peak
    :eaves => shed.roof.eaves
    :width => shed.width
    :depth => shed.depth
    :overhang => shed.roof.overhang
  }
}

fn with_part(shed: Shed, part: Part, figure: Int) -> Shed {
  roof = shed.roof
  match part {
    :peak => Shed { ..shed, roof: Roof { ..roof, peak: figure, eaves: min(roof.eaves, figure) } }
    :eaves => Shed { ..shed, roof: Roof { ..roof, eaves: min(figure, roof.peak) } }
    :width => Shed { ..shed, width: figure }
    :depth => Shed { ..shed, depth: figure }
    :overhang => with_overhang(shed, figure)
  }
}

// `typed` is her shed, facing the way that the mix does.
spec fn is_round_cut(typed: Shed, cut: Shed) -> Bool {
  is_cut_down(typed, cut) and has_round_sizes(typed, cut)
}

spec fn is_round_mix(current: Plan, typed: Shed, mix: Shed?) -> Bool {
  if mix is some(it) {
    is_round_cut(typed, it)
      and stands_round(current.site.lot, current.shed, it)
      and is_usable(current.site, current.needs, it)
  }
}

pub fn round_mix(current: Plan, exact: Shed) -> Shed? {
  claim is_round_mix(current, faced(current.shed, exact.roof.facing), result)

  typed =
    turns(current.shed).first_where(it => it.roof.facing == exact.roof.facing) else current.shed
  cuts = likely_cuts(current.needs, typed, exact).sorted_by(cut => resizing(typed, exact, cut))
  nearest_mix(current, typed, exact, cuts, close_by)
    else nearest_mix(current, typed, exact, cuts, max_lot_side)
}

fn nearest_mix(current: Plan, typed: Shed, exact: Shed, cuts: [Shed], radius: Position) -> Shed? {
  proved require every cut in cuts { is_round_cut(typed, cut) }
  claim is_round_mix(current, typed, result)

  var best: Shed? = none
  for cut in cuts { best = nearer_mix(current, typed, exact, cut, radius, best) }

  // Whatever was cut to the least comes back as far as it can. One part may make room for another.
  var mix = try best
  loop {
    decreases difference(current, typed, exact, mix)

    next = with_each_part_nearer(current, typed, exact, mix, radius)
    if difference(current, typed, exact, next) >= difference(current, typed, exact, mix) {
      return mix
    }

    mix = next
  }
}

fn with_each_part_nearer(
  current: Plan,
  typed: Shed,
  exact: Shed,
  mix: Shed,
  radius: Position,
) -> Shed {
  proved require is_round_mix(current, typed, mix)
  claim is_round_mix(current, typed, result)

  var best = mix
  for part in Part.all {
    for figure in choices(part, typed, exact) {
      best =
        nearer_mix(current, typed, exact, with_part(best, part, figure), radius, best) else best
    }
  }

  best
}

// Every way of rounding each part up, or down by a step or two, or cutting it to the least that she
// needs.
fn likely_cuts(needs: Needs, typed: Shed, exact: Shed) -> List<Shed> {
  claim every cut in result { is_round_cut(typed, cut) }

  ((short, long), low) = (least_size(needs), with_overhang(lowest(needs, typed), 0))
  leasts = [Shed { ..low, width: short, depth: long }, Shed { ..low, width: long, depth: short }]
  var cuts: List<Shed> = [typed]
  for part in Part.all {
    (figure, most) = (part.of_shed(exact), part.of_shed(typed))
    likely = choices(part, typed, exact).filter(choice => {
      figure - 2 * round_step < choice < figure + round_step
        or leasts.any(it => choice == rounded_up(part.of_shed(it), most))
    })

    cuts = cuts.flat_map(cut => likely.map(choice => with_part(cut, part, choice)))
  }

  cuts
}

// A flat roof's peak is only remembered, and no suggestion changes it.
fn choices(part: Part, typed: Shed, exact: Shed) -> List<Position> {
  least = if (part, typed.roof.shape) == (:peak, :flat) { typed.roof.peak } else { part.least }
  round_figures(least, part.of_shed(exact), part.of_shed(typed))
}

// Returns the cut at its round place if that passes and beats `best`, and otherwise `best`.
fn nearer_mix(
  current: Plan,
  typed: Shed,
  exact: Shed,
  cut: Shed,
  radius: Position,
  best: Shed?,
) -> Shed? {
  proved require is_round_cut(typed, cut) and is_round_mix(current, typed, best)
  claim is_round_mix(current, typed, result)

  // With nothing cut, it would be the move or the turn over again.
  if cut.at(typed.x, typed.y) == typed { return best }

  to_beat = best.map(it => difference(current, typed, exact, it)) else Int.max_value()
  to_spare = to_beat - resizing(typed, exact, cut)
  if to_spare <= 0 { return best }

  (flank, end) = exact.nearest_boundaries(current.site.lot)
  x = if flank == :left { exact.x } else { on_the_map(exact.x + exact.width - cut.width) }
  y = if end == :front { exact.y } else { on_the_map(exact.y + exact.depth - cut.depth) }
  start = cut.at(x, y)
  mix = round_place(current, exact, start, around(start, min(radius, to_spare))) else return best
  if difference(current, typed, exact, mix) < to_beat { mix } else { best }
}

fn difference(current: Plan, typed: Shed, exact: Shed, mix: Shed) -> Int {
  lot = current.site.lot
  (flank, end) = exact.nearest_boundaries(lot)
  resizing(typed, exact, mix) + [flank, end].sum(
    side => departure(
      wall_distance(lot, mix, side),
      wall_distance(lot, exact, side),
      wall_distance(lot, current.shed, side),
    )
  )
}

fn resizing(typed: Shed, exact: Shed, cut: Shed) -> Int {
  Part.all.sum(part => departure(part.of_shed(cut), part.of_shed(exact), part.of_shed(typed)))
}
