// The buildings and the shed, seen from above.
import ./frame { Area, Frame, Point }
import ./geometry { Side }
import ./plan { Building, Lot, Shed }
import ./ruling { sticks_out }
import ./shapes { Rectangle, Stroke }

pub view BuildingRoof(building: Building, lot: Lot, name: Str, frame: Frame) {
  roof = frame.area(building.roof_outline())
  middle = roof.middle()

  // A name that won't fit across a building is written along it.
  length = F64(name.char_count()) * 7.0
  angle = if length > roof.width and roof.height > roof.width { -90 } else { 0 }

  <Rectangle class="roof" area={roof}/>
  <Rectangle class="walls" area={frame.area(building.walls())}/>
  if sticks_out(lot, building) {
    <Rectangle class="counted" area={frame.area(building.walls().overlap(lot.bounds()))}/>
  }
  if length < max(roof.width, roof.height) + 14.0 {
    <text transform="translate({middle.x} {middle.y}) rotate({angle})">{name}</text>
  }
}

pub view ShedRoof(shed: Shed, frame: Frame) {
  roof = frame.area(shed.roof_outline())

  <Rectangle class="roof" area={roof}/>
  match shed.roof.shape {
    :flat => {}
    :gable => {
      slope = part(roof, if shed.roof.facing.is_flank() { :front } else { :right }, 0.5)
      <Rectangle class="shade" area={slope}/>
    }
    :lean_to => {
      for fifths in 1..5 {
        low_part = part(roof, shed.roof.facing.opposite(), F64(fifths) / 5.0)
        <Rectangle class="shade faint" area={low_part}/>
      }
    }
  }
  <Rectangle class="walls" area={frame.area(shed.walls())}/>
  if shed.roof.shape != :flat {
    (from, to) = peak_line(shed, frame)
    <Stroke class="peak" from={from} to={to}/>
  }
}

// The share of an area that lies along one of its sides.
fn part(area: Area, side: Side, share: F64) -> Area {
  (width, height) = (area.width * share, area.height * share)
  match side {
    :left => Area { ..area, width }
    :right => Area { ..area, x: area.x + area.width - width, width }
    :rear => Area { ..area, height }
    :front => Area { ..area, y: area.y + area.height - height, height }
  }
}

fn peak_line(shed: Shed, frame: Frame) -> (Point, Point) {
  walls = frame.area(shed.walls())
  insets = Side.all.map(side => F64(shed.inset_mm(:peak, side)) / 10.0 * frame.scale)
  (
    Point { x: walls.x + insets[Int(Side.left)], y: walls.y + insets[Int(Side.rear)] },
    Point {
      x: walls.x + walls.width - insets[Int(Side.right)],
      y: walls.y + walls.height - insets[Int(Side.front)],
    },
  )
}
