// What a mouse, a pen or a finger does to the plan.
//
// Every listener for a pointer is in this file, and one press reaches them in this order:
//
// 1. `come_down` starts a Press, wherever on the page it is.
// 2. If it's on a piece, `grab` starts a Drag. For a finger, the piece has to be the picked one.
// 3. A finger's touchstart comes next, and stops the page from scrolling if there's a Drag. So any
//    other swipe scrolls, and the browser then cancels its pointer.
// 4. At each move, `note_travel` updates the Press, and then `drag_along` previews the Drag.
// 5. `lift` saves the Drag, and then takes a finger that never swiped as a tap.
import browser
import widgets/toasts
import ./dragging { Grip, dragged }
import ./frame { Frame }
import ./guide
import ./picking
import ./pieces { Piece }
import ./plan { Plan }
import ./state
import ./wording { drag_report }

// A drag that's fewer pixels than this from its start moves nothing.
const click_slop = 3.0

// A finger that has gone fewer pixels than this has only tapped.
const tap_slop = 10.0

// A pointer that's down. `start` is in pixels of the window, and `piece` is what was under it.
data Press { is_finger: Bool, start: (F64, F64), piece: Piece? = none, has_swiped: Bool = false }

// How many pixels to the right of its start this point is, and how many below.
fn Press.travel_to(self, x: F64, y: F64) -> (F64, F64) { (x - @start.0, y - @start.1) }

fn Press.is_tap(self) -> Bool { @is_finger and not @has_swiped }

// `from` is the plan as the drag found it.
data Drag { pointer: Int, piece: Piece, grip: Grip, from: Plan }

// These are by the pointer's id. A pinch has none, from its second finger until all have lifted.
var presses = Map<Int, Press>()
var drag: Drag? = none

// The drawing that things are dragged about on.
pub view Surface(frame: Frame, children: view(), ...svg) {
  <svg
    viewBox="0 0 {frame.width} {frame.height}"
    on.mount={watch_the_page()}
    on.pointermove={drag_along(event, frame)}
    on.pointercancel={cancel()}
    ...
  >
    children()
  </svg>
}

// The empty pointermove keeps the pointer's events coming once it has left the element.
pub view Grabbable(piece: Piece, grip: Grip, children: view(), ...g) {
  <g
    on.pointerdown={grab(event, piece, grip)}
    on.touchstart={if @drag is not none { event.prevent_default() }}
    on.mousedown.prevent={}
    on.pointermove={}
    ...
  >
    children()
  </g>
}

// A tap or a second finger counts wherever it is. `capture` puts a listener ahead of the drawing's.
fn watch_the_page() {
  document.on_pointerdown(event => come_down(event), capture: true)
  document.on_pointermove(event => note_travel(event), capture: true)
  document.on_pointerup(event => lift(event))
  document.on_pointercancel(event => _ = @presses.swap_remove(event.pointer_id))
}

fn come_down(event: browser.PointerEvent) {
  is_finger = event.pointer_type == "touch"
  if is_finger { forget_fingers() }
  if is_finger and not event.is_primary { return }
  @presses[event.pointer_id] = Press { is_finger, start: (event.client_x, event.client_y) }
}

// Whatever one of them was dragging goes back.
fn forget_fingers() {
  @presses.retain((_, press) => not press.is_finger)
  if @drag is some(held) and not @presses.has(held.pointer) { cancel() }
}

fn grab(event: PointerEvent, piece: Piece, grip: Grip) {
  if event.button != 0 or (@drag is some(held) and held.pointer != event.id) { return }
  edit press = @presses.get(event.id) else return
  press.piece = piece
  if press.is_finger and picking.picked != some(piece) { return }
  open(piece)
  @drag = Drag { pointer: event.id, piece, grip, from: state.saved.plan }
}

// Opens a piece's measurements, and gives it the keys.
fn open(piece: Piece) {
  guide.choose(piece)
  Window.focus(piece.element_id())
}

fn note_travel(event: browser.PointerEvent) {
  edit press = @presses.get(event.pointer_id) else return
  (right, down) = press.travel_to(event.client_x, event.client_y)
  if right.hypot(down) >= tap_slop { press.has_swiped = true }
}

// The event has to be the whole drawing's, since its size gives the scale.
fn drag_along(event: PointerEvent, frame: Frame) {
  held = @drag else return
  press = @presses.get(event.id) else return
  if held.pointer != event.id or press.is_tap() { return }

  // Something else has changed the plan meanwhile, such as a key or another tab.
  if held.from != state.saved.plan { return cancel() }

  (right, down) = press.travel_to(event.client_x, event.client_y)
  if max(right.abs(), down.abs()) < click_slop { return state.drop_draft() }
  pixels_per_cm = frame.scale * min(event.width / frame.width, event.height / frame.height)
  (across, along) = (whole_cm(right / pixels_per_cm), whole_cm(-down / pixels_per_cm))
  state.preview(dragged(held.from, held.piece, held.grip, across, along))
}

fn whole_cm(length: F64) -> Int {
  length.round().to_int_clamped(-plan.max_lot_side, plan.max_lot_side)
}

fn lift(event: browser.PointerEvent) {
  note_travel(event)
  press = @presses.swap_remove(event.pointer_id) else return
  if @drag?.pointer == some(event.pointer_id) { let_go(press) }
  if press.is_tap() { tap(press.piece) }
}

fn let_go(press: Press) {
  held = @drag.take() else return
  has_changed_it = held.from == state.saved.plan and state.shown != state.saved.plan
  state.save_draft()
  if not press.is_finger or not has_changed_it { return }

  // A pick is of one plan, so it has to be made again on the new one.
  picking.pick(held.piece)
  if held.piece is :building(index) {
    toasts.show(drag_report(held.from.site, state.saved.plan.site, index))
  }
}

fn tap(under: Piece?) {
  piece = under else return picking.drop_pick()
  open(piece)
  picking.pick(piece)
}

pub fn cancel() {
  if @drag.take() is not none { state.drop_draft() }
}
