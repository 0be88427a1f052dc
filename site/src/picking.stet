// The piece that a tap has picked. A finger also scrolls and zooms the page, so that's the only one
// that it may take hold of.
import ./pieces { Piece }
import ./plan { Plan }
import ./state

// A piece is known by its place in a list, which on another plan could be another piece's.
data Pick { piece: Piece, plan: Plan }

var last_pick: Pick? = none

pub live picked: Piece? = if @last_pick?.plan == some(state.saved.plan) {
  @last_pick?.piece
} else {
  none
}

pub fn pick(piece: Piece) { @last_pick = Pick { piece, plan: state.saved.plan } }

pub fn drop_pick() { @last_pick = none }
