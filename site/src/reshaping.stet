// Resizing and turning a shed about its middle.
import ./plan { Position, Roof, Shed, ShedSide, max_lot_side }

// Changes the size and leaves the middle where it was, as nearly as it can.
pub fn resized(shed: Shed, width: ShedSide, depth: ShedSide) -> Shed {
  x = on_the_map(shed.x + (shed.width - width) / 2)
  y = on_the_map(shed.y + (shed.depth - depth) / 2)
  Shed { ..shed, x, y, width, depth }
}

pub fn on_the_map(position: Int) -> Position { position.clamp(0, max_lot_side) }

// A quarter turn clockwise.
pub fn turned(shed: Shed) -> Shed {
  roof = Roof { ..shed.roof, facing: shed.roof.facing.turned() }
  Shed { ..resized(shed, shed.depth, shed.width), roof }
}
