// Which question is open, and which building or patch it's about.
import ./groups { Group }
import ./pieces { Piece }
import ./state

pub table Question | label: Str  | heading: Str {
  lot              | "Lot"       | "How big is your lot?"
  streets          | "Streets"   | "Where are the streets?"
  buildings        | "Buildings" | "What's there already?"
  shed             | "Shed"      | "How big is the shed, and where?"
  roof             | "Roof"      | "What roof will it have?"
  needs            | "Needs"     | "What do you need of it?"
}

pub var question = Question.lot

// Each group keeps its own open row while she's at another question.
var open_rows = Map<Group, Int>()

// The piece whose measurements are open, which has handles on the plan.
pub live chosen: Piece = open_piece() else :shed

table question_on(group: Group) -> Question {
  :buildings => :buildings
  :patches   => :needs
}

// An undo may have taken it away.
fn open_piece() -> Piece? {
  group = try Group.all.first_where(it => question_on(it) == @question)
  index = try @open_rows.get(group)
  if index < group.size(state.shown) { group.piece(index) } else { none }
}

pub fn go_to(next: Question) {
  state.save_draft()
  @question = next
}

pub fn start_over() {
  go_to(:lot)
  @open_rows.clear()
}

pub fn open_row(group: Group, index: Int) {
  go_to(question_on(group))
  @open_rows[group] = index
}

pub fn close_row(group: Group) {
  state.save_draft()
  _ = @open_rows.swap_remove(group)
}

// Opens the questions about a piece, unless they're open already.
pub fn choose(piece: Piece) {
  match piece {
    :building(index) => open_row(:buildings, index)
    :patch(index) => open_row(:patches, index)
    :shed => go_to(if @question == :roof { :roof } else { :shed })
  }
}
