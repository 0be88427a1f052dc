// Which question is open, and which building or patch it's about.
import ./pieces { Piece, pieces }
import ./state

pub table Step | label: Str  | question: Str {
  lot          | "Lot"       | "How big is your lot?"
  streets      | "Streets"   | "Where are the streets?"
  buildings    | "Buildings" | "What's there already?"
  shed         | "Shed"      | "How big is the shed, and where?"
  roof         | "Roof"      | "What roof will it have?"
  needs        | "Needs"     | "What do you need of it?"
}

pub var step = Step.lot
pub var building: Int? = none
pub var patch: Int? = none

// The piece that has handles on the plan. An undo may have taken the open one away.
pub live chosen: Piece = match (@step, @building, @patch) {
  (:buildings, some(index), _) if pieces(state.shown).has(:building(index)) => :building(index)
  (:needs, _, some(index)) if pieces(state.shown).has(:patch(index)) => :patch(index)
  else => :shed
}

pub fn go_to(next: Step) {
  state.keep_draft()
  @step = next
}

pub fn choose_building(index: Int?) {
  go_to(:buildings)
  @building = index
}

pub fn choose_patch(index: Int?) {
  go_to(:needs)
  @patch = index
}

// Opens the questions about a piece, unless they're open already.
pub fn choose(piece: Piece) {
  match piece {
    :building(index) => choose_building(index)
    :patch(index) => choose_patch(index)
    :shed => go_to(if @step == :roof { :roof } else { :shed })
  }
}
