// The ground under the plan: the streets, the lot, and the bands where the shed may not stand.
import ./frame { Area, Frame, Point }
import ./geometry { Rect, Side }
import ./plan { Lot, Plan }
import ./shapes { Rectangle, Stroke }
import ./zoning

const pavement_width = 30.0
const road_width = 40.0

// Streets run on this far, which is past the edge of any window.
const far = 3000.0

pub view Streets(lot: Lot, frame: Frame) {
  sides = Side.all.filter(side => lot.has_street(side))
  bounds = frame.area(lot.bounds())

  for side in sides {
    <Rectangle class="pavement" area={strip(bounds, side, 0.0, pavement_width)}/>
  }
  for side in sides {
    <Rectangle
      class="road"
      data-side={side.name}
      area={strip(bounds, side, pavement_width, road_width)}
    />
  }
  for side in sides { <RoadMarkings bounds={bounds} side={side}/> }
}

// A band that runs beside one boundary, starting `offset` outside it.
fn strip(lot: Area, side: Side, offset: F64, width: F64) -> Area {
  across = Area { x: -far, y: 0.0, width: 2.0 * far, height: width }
  along = Area { x: 0.0, y: -far, width, height: 2.0 * far }
  match side {
    :front => Area { ..across, y: lot.y + lot.height + offset }
    :rear => Area { ..across, y: lot.y - offset - width }
    :left => Area { ..along, x: lot.x - offset - width }
    :right => Area { ..along, x: lot.x + lot.width + offset }
  }
}

view RoadMarkings(bounds: Area, side: Side) {
  road = strip(bounds, side, pavement_width, road_width).middle()
  (x, y) = if side.is_flank() { (road.x, bounds.middle().y) } else { (bounds.middle().x, road.y) }

  <g transform="translate({x} {y}) rotate({if side.is_flank() { -90 } else { 0 }})">
    <Stroke class="road-line" from={Point { x: 76.0, y: 0.0 }} to={Point { x: far, y: 0.0 }}/>
    <Stroke class="road-line" from={Point { x: -76.0, y: 0.0 }} to={Point { x: -far, y: 0.0 }}/>
    <text class="street-name">"{side.name} street"</text>
  </g>
}

pub view Lawn(current: Plan, frame: Frame) {
  (lot, shed) = (current.site.lot, current.shed)
  buildable = inside(lot, side => zoning.setback(lot, side))
  low_enough = inside(lot, side => zoning.least_distance(lot, shed, side))

  <Rectangle class="lot setback-band" area={frame.area(lot.bounds())}/>
  <Rectangle class="hatched" fill="url(#hatch)" area={frame.area(lot.bounds())}/>
  <Rectangle class="height-band" area={frame.area(buildable)}/>
  if shed.roof.height(:peak) <= zoning.height_cap {
    <Rectangle class="open-ground" area={frame.area(low_enough)}/>
  }
  for i, patch in current.needs.patches key i {
    <Rectangle class="no-room" area={frame.area(patch.bounds().overlap(buildable))}/>
  }
  for i, building in current.site.buildings key i {
    gap = frame.area(building.walls().grown(zoning.building_gap).overlap(buildable))
    <Rectangle class="gap setback-band" area={gap}/>
    <Rectangle class="hatched" fill="url(#hatch)" area={gap}/>
  }
  <Rectangle class="boundary" area={frame.area(lot.bounds())}/>
}

// What's left of the lot when a margin is taken off each side.
fn inside(lot: Lot, margin: fn(Side) -> Int) -> Rect {
  Rect {
    left: margin(:left),
    right: lot.width - margin(:right),
    front: margin(:front),
    rear: lot.depth - margin(:rear),
  }
}
