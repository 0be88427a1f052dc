// Each suggestion as instructions that someone could follow with a tape measure.
import ./editing { nearer }
import ./geometry { Side }
import ./plan { Level, Plan, Shed }
import ./suggestions { Suggestion }
import ./units { metres, size, square_metres }
import ./wording { boundary_name, level_name }
import ./zoning { wall_distance }

pub fn headline(before: Shed, suggestion: Suggestion) -> Text {
  after = suggestion.shed
  match suggestion.way {
    :move => "Move it {moves(before, after)}"
    :trim => "Trim it to {size(after.width, after.depth)}"
    :lower => "Lower {new_heights(before, after)}"
    :overhang => "Cut the overhang to {metres(after.roof.overhang)}"
    :turn => "Turn it {turn(before, after)}"
    :mix => "Change a few things together"
  }
}

pub fn instructions(current: Plan, suggestion: Suggestion) -> Text {
  (before, after) = (current.shed, suggestion.shed)
  place = new_place(Plan { ..current, shed: after })
  match suggestion.way {
    :move | :turn => "Keep its size and height, and stand it {place}.{tucked_in(current)}"
    :trim =>
      "Take {cuts(before, after)}. That leaves {square_metres(after.walls().area())} of floor."
    :lower | :overhang => "The walls stay where they are, with all of the floor."
    :mix => "{wording.capitalized(listed(other_changes(before, after) + ["stand it {place}"]))}."
  }
}

// It isn't obvious how a move can help with the ground that's covered.
fn tucked_in(current: Plan) -> Str {
  site = current.site
  if zoning.ground_covered(site, current.shed) <= zoning.coverage_limit(site.lot) { return "" }
  " Its roof then shares enough ground with another, and that counts once."
}

fn listed(parts: [Text]) -> Text {
  if parts.size <= 2 { return parts.join(" and ") }
  "{parts[..parts.size - 1].join(", ")}, and {parts[parts.size - 1]}"
}

// How far each wall ends up inside its old place. It's negative for one that has gone outward.
fn shifts(before: Shed, after: Shed) -> List<(Side, Int)> {
  [Side.left, :right, :front, :rear].map(
    side => (side, before.walls().distance_inside(after.walls(), side))
  )
}

fn moves(before: Shed, after: Shed) -> Text {
  outward = shifts(before, after).filter(((_, length)) => length < 0)
  listed(outward.map(((side, length)) => "{metres(-length)} to the {side.name}"))
}

fn cuts(before: Shed, after: Shed) -> Text {
  inward = shifts(before, after).filter(((_, length)) => length > 0)
  listed(inward.map(((side, length)) => "{metres(length)} off the {side.name}"))
}

fn new_heights(before: Shed, after: Shed) -> Text {
  levels: List<Level> = if after.roof.shape == :flat { [:eaves] } else { [:peak, :eaves] }
  lowered = levels.filter(level => after.roof.height(level) < before.roof.height(level))
  listed(
    lowered.map(it => "the {level_name(after.roof.shape, it)} to {metres(after.roof.height(it))}")
  )
}

fn turn(before: Shed, after: Shed) -> Str {
  if after.roof.facing == before.roof.facing.opposite() { return "to face the other way" }
  if after.roof.facing == before.roof.facing.turned() {
    "a quarter clockwise"
  } else {
    "a quarter anticlockwise"
  }
}

fn new_place(next: Plan) -> Text {
  lot = next.site.lot
  sides = [nearer(next, :left), nearer(next, :front)]
  listed(
    sides.map(it => "{metres(wall_distance(lot, next.shed, it))} from the {boundary_name(lot, it)}")
  )
}

fn other_changes(before: Shed, after: Shed) -> List<Text> {
  var changes = List<Text>()
  if (after.width, after.depth) != (before.width, before.depth) {
    changes.push("make it {size(after.width, after.depth)}")
  }

  heights = new_heights(before, after)
  if not heights.is_empty() { changes.push("lower {heights}") }
  if after.roof.overhang != before.roof.overhang {
    changes.push("cut the overhang to {metres(after.roof.overhang)}")
  }

  changes
}
