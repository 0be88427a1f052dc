// What a suggestion tells her to do, as the steps that advice.stet puts into words. She builds from
// those and not from the shed behind the button, so they have to lead to the same one.
import ./figures { is_in_round_figures }
import ./geometry { Side }
import ./needs { is_usable }
import ./plan { Level, Lot, Plan, Shed }
import ./rounding { round_suggestions }
import ./suggestions { Suggestion, is_as_named }
import ./zoning { wall_distance }

// As seen from above.
pub type Turn = clockwise | anticlockwise | about

// A size that comes after a turn is of the turned shed.
pub type Step =
  | move(List<(Side, Int)>)
  | trim_to(width: Int, depth: Int)
  | take_off(List<(Side, Int)>)
  | resize(width: Int, depth: Int)
  | lower(List<(Level, Int)>)
  | cut_overhang(Int)
  | turn(Turn)
  | stand(List<(Side, Int)>)

pub fn steps(current: Plan, suggestion: Suggestion) -> List<Step> {
  // The steps can be followed, and there's only one shed that they can lead to.
  claim if is_as_named(current.shed, suggestion) { is_built_by(current, result, suggestion.shed) }
  claim every built: Shed {
    if is_as_named(current.shed, suggestion) and is_built_by(current, result, built) {
      looks_the_same(built, suggestion.shed)
    }
  }

  (before, after) = (current.shed, suggestion.shed)
  stand = Step.stand(new_place(current.site.lot, after))
  match suggestion.way {
    :move => [:move(moves(before, after)), stand]
    :trim => [:trim_to(after.width, after.depth), :take_off(cuts(before, after))]
    :lower => [:lower(new_heights(before, after))]
    :overhang => [:cut_overhang(after.roof.overhang)]
    :turn => [:turn(turn(before, after)), stand]
    :mix => other_changes(before, after) + [stand]
  }
}

// How far each wall ends up inside its old place. It's negative for one that has gone outward.
fn shifts(before: Shed, after: Shed) -> List<(Side, Int)> {
  [Side.left, :right, :front, :rear].map(
    side => (side, before.walls().distance_inside(after.walls(), side))
  )
}

fn moves(before: Shed, after: Shed) -> List<(Side, Int)> {
  shifts(before, after).filter(((_, length)) => length < 0).map(((side, length)) => (side, -length))
}

fn cuts(before: Shed, after: Shed) -> List<(Side, Int)> {
  shifts(before, after).filter(((_, length)) => length > 0)
}

fn new_heights(before: Shed, after: Shed) -> List<(Level, Int)> {
  levels: List<Level> = if after.roof.shape == :flat { [:eaves] } else { [:peak, :eaves] }
  lowered = levels.filter(level => after.roof.height(level) < before.roof.height(level))
  lowered.map(level => (level, Int(after.roof.height(level))))
}

fn turn(before: Shed, after: Shed) -> Turn {
  if after.roof.facing == before.roof.facing.opposite() { return :about }
  if after.roof.facing == before.roof.facing.turned() { :clockwise } else { :anticlockwise }
}

fn new_place(lot: Lot, shed: Shed) -> List<(Side, Int)> {
  (flank, end) = shed.nearest_boundaries(lot)
  [flank, end].map(side => (side, wall_distance(lot, shed, side)))
}

fn other_changes(before: Shed, after: Shed) -> List<Step> {
  var changes = List<Step>()
  if after.roof.facing != before.roof.facing { changes.push(:turn(turn(before, after))) }
  if own_size(after) != own_size(before) { changes.push(:resize(after.width, after.depth)) }

  heights = new_heights(before, after)
  if not heights.is_empty() { changes.push(:lower(heights)) }
  if after.roof.overhang != before.roof.overhang {
    changes.push(:cut_overhang(after.roof.overhang))
  }

  changes
}

// Measured the way that the roof faces and then across it, which a turn doesn't change.
fn own_size(shed: Shed) -> (Int, Int) {
  (shed.span(shed.roof.facing), shed.span(shed.roof.facing.turned()))
}

// Whatever she builds by the steps of a suggestion on the page needs no permit, and keeps her
// needs.
pub proof fn following_the_steps_passes(current: Plan, suggestion: Suggestion, built: Shed) {
  require suggestions.suggestions(current.site, current.needs, current.shed).has(suggestion)
    or round_suggestions(current).has(suggestion)
  require is_built_by(current, steps(current, suggestion), built)
  claim is_usable(current.site, current.needs, built)

  // It's the suggested shed in all that the rules and her needs look at.
  prove is_usable(current.site, current.needs, suggestion.shed)
  prove is_as_named(current.shed, suggestion)
  prove looks_the_same(built, suggestion.shed)
  prove built.roof_outline() == suggestion.shed.roof_outline()
}

// The page calls a suggestion round just when each figure that it tells her to build to is a
// multiple of 5 cm, or is what she typed.
pub proof fn round_is_what_she_reads(current: Plan, suggestion: Suggestion) {
  require is_as_named(current.shed, suggestion)

  spec list = steps(current, suggestion)
  claim is_in_round_figures(current, suggestion) == every step in list {
    reads_round(current, size_as_it_stands(current.shed, list), step)
  }
}

spec fn reads_round(current: Plan, typed_size: (Int, Int), step: Step) -> Bool {
  match step {
    :move(_) | :take_off(_) | :turn(_) => true
    :trim_to(width, depth) | :resize(width, depth) =>
      (width % 5 == 0 or width == typed_size.0) and (depth % 5 == 0 or depth == typed_size.1)
    :lower(heights) => every it in heights { it.1 % 5 == 0 }
    :cut_overhang(length) => length % 5 == 0 or length == current.shed.roof.overhang
    :stand(distances) => every it in distances {
      it.1 % 5 == 0 or it.1 == taped(current.site.lot, current.shed, it.0)
    }
  }
}

// A flat roof's `peak` is only remembered, and isn't built.
spec fn looks_the_same(a: Shed, b: Shed) -> Bool {
  a == Shed { ..b, roof: a.roof }
    and a.roof.shape == b.roof.shape
    and a.roof.facing == b.roof.facing
    and a.roof.overhang == b.roof.overhang
    and a.roof.eaves == b.roof.eaves
    and (a.roof.shape == :flat or a.roof.peak == b.roof.peak)
}

// She does all that the steps say, and leaves whatever they don't mention as it was.
spec fn is_built_by(current: Plan, list: [Step], built: Shed) -> Bool {
  (before, was, roof) = (current.shed, current.shed.roof, built.roof)
  (every step in list { is_done(current.site.lot, before, step, built) })
    and ((built.x == before.x and built.y == before.y) or list.any(gives_a_place))
    and ((built.width, built.depth) == size_as_it_stands(before, list) or list.any(gives_a_size))
    and roof.shape == was.shape
    and (roof.facing == was.facing or list.any(step => step is :turn(_)))
    and (roof.overhang == was.overhang or list.any(step => step is :cut_overhang(_)))
    and (roof.eaves == was.eaves or list.any(step => lowers(step, :eaves)))
    and (roof.peak == was.peak or roof.shape == :flat or list.any(step => lowers(step, :peak)))
}

spec fn gives_a_place(step: Step) -> Bool { step is :move(_) | :take_off(_) | :stand(_) }
spec fn gives_a_size(step: Step) -> Bool { step is :trim_to(_, _) | :resize(_, _) }

// A quarter turn swaps the width and the depth.
spec fn size_as_it_stands(shed: Shed, list: [Step]) -> (Int, Int) {
  is_swapped = list.any(step => step is :turn(way) and way != :about)
  if is_swapped { (shed.depth, shed.width) } else { (shed.width, shed.depth) }
}

spec fn lowers(step: Step, level: Level) -> Bool {
  step is :lower(heights) and heights.any(it => it.0 == level)
}

spec fn is_done(lot: Lot, before: Shed, step: Step, built: Shed) -> Bool {
  match step {
    :move(lengths) => built.x == before.x + total(lengths, :right) - total(lengths, :left)
      and built.y == before.y + total(lengths, :rear) - total(lengths, :front)
    :take_off(lengths) => built.x == before.x + total(lengths, :left)
      and built.y == before.y + total(lengths, :front)
      and built.width == before.width - total(lengths, :left) - total(lengths, :right)
      and built.depth == before.depth - total(lengths, :front) - total(lengths, :rear)
    :trim_to(width, depth) | :resize(width, depth) => built.width == width and built.depth == depth
    :lower(heights) => every it in heights {
      it.1 == if it.0 == :eaves { built.roof.eaves } else { built.roof.peak }
    }
    :cut_overhang(length) => built.roof.overhang == length
    :turn(way) => o_clock(built.roof.facing) == (o_clock(before.roof.facing) + hours(way)) % 12
    :stand(distances) => every it in distances { it.1 == taped(lot, built, it.0) }
  }
}

spec fn total(lengths: [(Side, Int)], side: Side) -> Int {
  lengths.sum(it => if it.0 == side { it.1 } else { 0 })
}

spec fn taped(lot: Lot, shed: Shed, side: Side) -> Int {
  match side {
    :left => shed.x
    :front => shed.y
    :right => lot.width - shed.x - shed.width
    :rear => lot.depth - shed.y - shed.depth
  }
}

// The plan is drawn with the front street at the bottom.
spec fn o_clock(side: Side) -> Int {
  match side {
    :rear => 0
    :right => 3
    :front => 6
    :left => 9
  }
}

spec fn hours(way: Turn) -> Int {
  match way {
    :clockwise => 3
    :about => 6
    :anticlockwise => 9
  }
}
