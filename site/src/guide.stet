// Which question is open, and which building it's about.
import ./state

pub table Step | label: Str  | question: Str {
  lot          | "Lot"       | "How big is your lot?"
  streets      | "Streets"   | "Where are the streets?"
  buildings    | "Buildings" | "What's there already?"
  shed         | "Shed"      | "How big is the shed, and where?"
  roof         | "Roof"      | "What roof will it have?"
}

pub var step = Step.lot
pub var building: Int? = none

pub fn go_to(next: Step) {
  state.keep_draft()
  @step = next
}

pub fn choose_building(index: Int?) {
  go_to(:buildings)
  @building = index
}
