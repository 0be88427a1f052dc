// Each suggestion as instructions that someone could follow with a tape measure.
import ./geometry { Side }
import ./plan { Plan }
import ./steps { Step, steps }
import ./suggestions { Suggestion }
import ./units { metres, size, square_metres }
import ./wording { boundary_name, capitalized, level_name }
import ./zoning

// A single change has its first step as its headline, and any other in its instructions.
pub fn headline(current: Plan, suggestion: Suggestion) -> Text {
  if suggestion.way == :mix { return "Change a few things together" }
  capitalized(phrases(current, suggestion)[0])
}

pub fn instructions(current: Plan, suggestion: Suggestion) -> Text {
  said = phrases(current, suggestion)
  match suggestion.way {
    :move | :turn => "Keep its size and height, and {said[1]}.{tucked_in(current)}"
    :trim => "{capitalized(said[1])}. That leaves {square_metres(suggestion.shed.walls().area())} of floor."
    :lower | :overhang => "The walls stay where they are, with all of the floor."
    :mix if suggestion.shed.roof.facing == current.shed.roof.facing =>
      "{capitalized(listed(said))}."
    :mix => "{capitalized(said[0])}. Then {listed(said[1..])}."
  }
}

fn phrases(current: Plan, suggestion: Suggestion) -> List<Text> {
  steps(current, suggestion).map(step => phrase(current, step))
}

fn phrase(current: Plan, step: Step) -> Text {
  (lot, shape) = (current.site.lot, current.shed.roof.shape)
  match step {
    :move(lengths) => "move it {measured(lengths, side => "to the {side.name}")}"
    :trim_to(width, depth) => "trim it to {size(width, depth)}"
    :take_off(lengths) => "take {measured(lengths, side => "off the {side.name}")}"
    :resize(width, depth) => "make it {size(width, depth)}"
    :lower(heights) => {
      parts = heights.map(((level, height)) => "the {level_name(shape, level)} to {metres(height)}")
      "lower {listed(parts)}"
    }
    :cut_overhang(length) => "cut the overhang to {metres(length)}"
    :turn(:clockwise) => "turn it a quarter clockwise"
    :turn(:anticlockwise) => "turn it a quarter anticlockwise"
    :turn(:about) => "turn it to face the other way"
    :stand(lengths) => "stand it {measured(lengths, side => "from the {boundary_name(lot, side)}")}"
  }
}

fn measured(lengths: [(Side, Int)], bearing: fn(Side) -> Text) -> Text {
  listed(lengths.map(((side, length)) => "{metres(length)} {bearing(side)}"))
}

// It isn't obvious how a move can help with the ground that's covered.
fn tucked_in(current: Plan) -> Str {
  site = current.site
  if zoning.ground_covered(site, current.shed) <= zoning.coverage_limit(site.lot) { return "" }
  " Its roof then shares enough ground with another, and that counts once."
}

fn listed(parts: [Text]) -> Text {
  if parts.size <= 2 { return parts.join(" and ") }
  "{parts[..parts.size - 1].join(", ")}, and {parts[parts.size - 1]}"
}
