// Resizing and turning a shed about its middle.
import ./geometry { Side }
import ./plan { Position, Roof, Shed, ShedSide, max_lot_side }

// Changes the size and leaves the middle where it was, as nearly as it can.
pub fn resized(shed: Shed, width: ShedSide, depth: ShedSide) -> Shed {
  x = on_the_map(shed.x + (shed.width - width) / 2)
  y = on_the_map(shed.y + (shed.depth - depth) / 2)
  Shed { ..shed, x, y, width, depth }
}

pub fn on_the_map(position: Int) -> Position { position.clamp(0, max_lot_side) }

// A quarter turn clockwise.
fn turned(shed: Shed) -> Shed {
  roof = Roof { ..shed.roof, facing: shed.roof.facing.turned() }
  Shed { ..resized(shed, shed.depth, shed.width), roof }
}

// The shed after one, two and three quarters, each with its middle where it was.
pub fn turns(shed: Shed) -> List<Shed> {
  claim result.size == 3
  claim every it in result {
    it.roof.facing != shed.roof.facing and it == faced(shed, it.roof.facing).at(it.x, it.y)
  }

  claim every side: Side {
    side == shed.roof.facing or any it in result { it.roof.facing == side }
  }

  (quarter, facing) = (turned(shed), shed.roof.facing.opposite())
  [
    quarter,
    Shed { ..shed, roof: Roof { ..shed.roof, facing } },
    Shed { ..quarter, roof: Roof { ..shed.roof, facing: facing.turned() } },
  ]
}

// What a turn is, wherever the shed then stands.
pub spec fn faced(shed: Shed, facing: Side) -> Shed {
  roof = Roof { ..shed.roof, facing }
  if facing.is_flank() == shed.roof.facing.is_flank() { return Shed { ..shed, roof } }
  Shed { ..shed, width: shed.depth, depth: shed.width, roof }
}
