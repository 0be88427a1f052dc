// Telling a tap from a swipe or a pinch, and which piece a tap has picked.
//
// A finger also scrolls and zooms the page, so it only takes hold of a piece that she has picked.
import browser
import ./hand
import ./pieces { Piece }
import ./plan { Plan }
import ./state

// A finger that has gone fewer pixels than this has only tapped.
const tap_slop = 10.0

// `press` is in pixels of the window, and `piece` is what was under it.
data Finger { pointer: Int, press: (F64, F64), piece: Piece? = none, has_swiped: Bool = false }

// A piece is known by its place in a list, which on another plan could be another piece's.
data Pick { piece: Piece, plan: Plan }

// There's none from when a second finger comes down until all of them have lifted.
var finger: Finger? = none
var last_pick: Pick? = none

pub live picked: Piece? = if @last_pick?.plan == some(state.saved) {
  @last_pick?.piece
} else {
  none
}

pub live is_swiping = @finger?.has_swiped else false

// A tap or a second finger counts wherever on the page it is.
pub fn watch() {
  document.on_pointerdown(event => come_down(event), capture: true)
  document.on_pointermove(event => follow(event), capture: true)
  document.on_pointerup(event => lift(event))
  document.on_pointercancel(event => if @finger?.pointer == some(event.pointer_id) {
    @finger = none
  })
}

fn come_down(event: browser.PointerEvent) {
  if event.pointer_type != "touch" { return }
  hand.cancel_finger()
  @finger = if event.is_primary {
    Finger { pointer: event.pointer_id, press: (event.client_x, event.client_y) }
  } else {
    none
  }
}

// A finger has just come down on this piece. Returns true if it takes hold.
pub fn land_on(piece: Piece) -> Bool {
  if edit @finger is some(only) { only.piece = piece } else { return false }
  @picked == some(piece)
}

fn follow(event: browser.PointerEvent) {
  only = @finger else return
  if only.pointer != event.pointer_id { return }
  (right, down) = (event.client_x - only.press.0, event.client_y - only.press.1)
  if right.hypot(down) >= tap_slop { @finger = Finger { ..only, has_swiped: true } }
}

fn lift(event: browser.PointerEvent) {
  if @finger?.pointer != some(event.pointer_id) { return }
  follow(event)
  lifted = @finger.take() else return
  if lifted.has_swiped { return }
  @last_pick = none
  if lifted.piece is some(piece) {
    hand.open(piece)
    pick(piece)
  }
}

pub fn pick(piece: Piece) { @last_pick = Pick { piece, plan: state.saved } }
