// The keys that act on the piece that has the focus on the plan.
import ./geometry { Side }
import ./guide
import ./hand
import ./pieces { Piece }
import ./placing { nudged }
import ./state

pub fn press(event: KeyEvent, piece: Piece) {
  if event.alt or event.ctrl or event.meta { return }
  toward: Side = match event.key {
    "ArrowLeft" => :left
    "ArrowRight" => :right
    "ArrowUp" => :rear
    "ArrowDown" => :front
    "Enter" | " " => {
      event.prevent_default()
      return guide.choose(piece)
    }
    "Escape" => return hand.cancel()
    else => return
  }

  event.prevent_default()
  state.save(nudged(state.shown, piece, toward, if event.shift { 1 } else { 10 }))
}
