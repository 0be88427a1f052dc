// What it is for a suggestion to be in round figures. Wherever there's a `typed`, it's what she
// asked for, which needn't be round.
import ./geometry { Side }
import ./plan { Lot, Plan, Position, Shed, max_lot_side }
import ./suggestions { Suggestion }
import ./zoning { wall_distance }

pub const round_step = 5

// A figure that's left alone counts as round.
pub fn is_round(figure: Int, typed: Int) -> Bool { figure == typed or figure % round_step == 0 }

pub fn rounded_down(figure: Int, typed: Int) -> Int {
  if figure == typed { figure } else { figure - figure % round_step }
}

// It's never more than she typed.
pub fn rounded_up(figure: Int, typed: Int) -> Int {
  min(figure.ceil_div(round_step) * round_step, typed)
}

// The round figures from `least` up to the typed one, with the nearest to `exact` first. Of two
// that are as near, the larger is first.
pub fn round_figures(least: Position, exact: Position, typed: Position) -> List<Position> {
  claim every figure: Position {
    result.has(figure) == (least <= figure <= typed and is_round(figure, typed))
  }

  claim every figure in result { least <= figure <= typed }

  var figures = List<Position>()
  for figure in reverse least..=typed {
    if is_round(figure, typed) { figures.push(figure) }
  }

  figures.sorted_by(figure => departure(figure, exact, typed))
}

// More than all the centimetres by which two sheds can differ.
const for_changing = 100_000

// How far a figure is from the exact one. Changing one that was left alone is the last resort.
pub fn departure(figure: Int, exact: Int, typed: Int) -> Int {
  (figure - exact).abs() + if exact == typed and figure != typed { for_changing } else { 0 }
}

// A trim says what to take off the walls, and not where to stand them.
pub fn is_in_round_figures(current: Plan, suggestion: Suggestion) -> Bool {
  (typed, shed) = (current.shed, suggestion.shed)
  has_round_sizes(typed, shed)
    and (suggestion.way == :trim or stands_round(current.site.lot, typed, shed))
}

// The walls are measured the way that the roof faces and across it, which a turn doesn't change.
pub fn has_round_sizes(typed: Shed, shed: Shed) -> Bool {
  (was, roof) = (typed.roof, shed.roof)
  is_round(shed.span(roof.facing), typed.span(was.facing))
    and is_round(shed.span(roof.facing.turned()), typed.span(was.facing.turned()))
    and is_round(roof.eaves, was.eaves)
    and is_round(roof.peak, was.peak)
    and is_round(roof.overhang, was.overhang)
}

pub fn stands_round(lot: Lot, typed: Shed, shed: Shed) -> Bool {
  Tape(lot, typed, shed, :left).is_round_at(shed.x)
    and Tape(lot, typed, shed, :front).is_round_at(shed.y)
}

// A tape from the left or the front boundary to the one opposite. `room` is all of it that the shed
// doesn't take up.
pub data Tape { room: Int, typed_before: Int, typed_after: Int }
  where -max_lot_side <= room <= max_lot_side

pub fn Tape.new(lot: Lot, typed: Shed, shed: Shed, from: Side) -> Tape {
  Tape {
    room: (if from.is_flank() { lot.width } else { lot.depth }) - shed.span(from),
    typed_before: wall_distance(lot, typed, from),
    typed_after: wall_distance(lot, typed, from.opposite()),
  }
}

// She's told the distance from the nearer end, and the lot's own size needn't be round.
pub fn Tape.is_round_at(self, position: Position) -> Bool {
  rest = @room - position
  if rest < position { is_round(rest, @typed_after) } else { is_round(position, @typed_before) }
}
