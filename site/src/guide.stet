// Which question is open.
import ./state

pub table Step | label: Str | question: Str {
  lot          | "Lot"      | "How big is your lot?"
  streets      | "Streets"  | "Where are the streets?"
  shed         | "Shed"     | "How big is the shed, and where?"
  roof         | "Roof"     | "What roof will it have?"
}

pub var step = Step.lot

pub fn go_to(next: Step) {
  state.keep_draft()
  @step = next
}
