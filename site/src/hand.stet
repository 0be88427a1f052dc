// Moving and resizing things on the plan, with a pointer.
import widgets/toasts
import ./dragging { Grip, dragged }
import ./fingers
import ./frame { Frame }
import ./guide
import ./pieces { Piece }
import ./plan { Plan }
import ./state
import ./wording { drag_report }

// A pointer that has gone fewer pixels than this has only clicked.
const click_slop = 3.0

// `from` is the plan as the drag found it, and `press` is in pixels of the window.
data Drag { piece: Piece, grip: Grip, from: Plan, pointer: Int, is_finger: Bool, press: (F64, F64) }

var drag: Drag? = none

pub live is_holding = @drag is not none

pub fn grab(event: PointerEvent, piece: Piece, grip: Grip) {
  if event.button != 0 or (@drag is some(held) and held.pointer != event.id) { return }
  if event.touch and not fingers.land_on(piece) { return }
  open(piece)
  press = (event.client_x, event.client_y)
  @drag = Drag { piece, grip, from: state.saved, pointer: event.id, is_finger: event.touch, press }
}

// Opens a piece's measurements, and gives it the keys.
pub fn open(piece: Piece) {
  guide.choose(piece)
  Window.focus(piece.element_id())
}

// The event has to be the whole drawing's, since its size gives the scale.
pub fn follow(event: PointerEvent, frame: Frame) {
  held = @drag else return
  if held.pointer != event.id or (held.is_finger and not fingers.is_swiping) { return }

  // Something else has changed the plan meanwhile, such as a key or another tab.
  if held.from != state.saved { return cancel() }

  (right, down) = (event.client_x - held.press.0, event.client_y - held.press.1)
  if max(right.abs(), down.abs()) < click_slop { return state.drop_draft() }
  pixels_per_cm = frame.scale * min(event.width / frame.width, event.height / frame.height)
  (across, along) = (whole_cm(right / pixels_per_cm), whole_cm(-down / pixels_per_cm))
  state.preview(dragged(held.from, held.piece, held.grip, across, along))
}

fn whole_cm(length: F64) -> Int {
  length.round().to_int_clamped(-plan.max_lot_side, plan.max_lot_side)
}

pub fn let_go(event: PointerEvent) {
  if @drag?.pointer != some(event.id) { return }
  held = @drag.take() else return
  has_changed_it = held.from == state.saved and state.shown != state.saved
  state.keep_draft()
  if not held.is_finger or not has_changed_it { return }
  fingers.pick(held.piece)
  if held.piece is :building(index) {
    toasts.show(drag_report(held.from.site, state.saved.site, index))
  }
}

pub fn cancel_finger() {
  if @drag?.is_finger == some(true) { cancel() }
}

pub fn cancel() {
  if @drag.take() is not none { state.drop_draft() }
}
