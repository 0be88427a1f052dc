// The patches, the buildings and the shed on the plan, as things that can be dragged.
import ./frame { Frame }
import ./geometry { Rect, Side }
import ./hand { Grabbable }
import ./keys
import ./patches_view { PatchGround }
import ./pieces { Piece }
import ./plan { Patch }
import ./roofs_view { BuildingRoof, ShedRoof }
import ./ruling { sticks_out }
import ./shapes { Rectangle }
import ./state
import ./wording { building_name, patch_name }

// Anything that's drawn smaller than this is hard to grab, and handles would hide it.
const least_grab_size = 32.0

pub view Pieces(frame: Frame) {
  (site, shed, needs) = (state.shown.site, state.shown.shed, state.shown.needs)

  for index in largest_first(needs.patches) {
    area = frame.area(needs.patches[index].bounds())
    <Movable
      piece={:patch(index)}
      class="patch"
      aria-label="{patch_name(needs, index)} on the plan"
    >
      <circle class="reach" cx={area.middle().x} cy={area.middle().y} r={least_grab_size / 2.0}/>
      <PatchGround area={area}/>
    </Movable>
  }
  for index, building in site.buildings key index {
    name = building_name(site, index)
    <Movable
      piece={:building(index)}
      class="building"
      class.sticks-out={sticks_out(site.lot, building)}
      aria-label="{name} on the plan"
    >
      <BuildingRoof building={building} lot={site.lot} name={name} frame={frame}/>
    </Movable>
  }
  <Movable
    piece={:shed}
    class="shed"
    class.fails={state.ruling == :needs_permit}
    class.qualified={state.ruling == :qualified}
    aria-label="Shed on the plan"
  >
    middle = frame.area(shed.walls()).middle()
    <circle class="reach" cx={middle.x} cy={middle.y} r={least_grab_size / 2.0}/>
    <ShedRoof shed={shed} frame={frame}/>
  </Movable>
}

// A drain in a patio has to be on top, or it couldn't be grabbed.
fn largest_first(patches: [Patch]) -> List<Int> {
  List.filled_by(patches.size, index => index).sorted_by(index => -patches[index].bounds().area())
}

view Movable(piece: Piece, children: view(), ...g) {
  <Grabbable
    piece={piece}
    grip={:whole}
    id={piece.element_id()}
    tabindex="0"
    role="button"
    aria-describedby="plan-hint"
    on.keydown={keys.press(event, piece)}
    ...
  >
    children()
  </Grabbable>
}

fn outline_of(piece: Piece) -> Rect {
  match piece {
    :shed => state.shown.shed.roof_outline()
    :building(index) => state.shown.site.buildings[index].roof_outline()
    :patch(index) => state.shown.needs.patches[index].bounds()
  }
}

pub view PickMark(piece: Piece, frame: Frame) {
  area = frame.area(outline_of(piece))

  <g class="picked">
    <Rectangle class="halo" area={area}/>
    <Rectangle area={area}/>
  </g>
}

pub view Handles(piece: Piece, frame: Frame) {
  roof = frame.area(outline_of(piece))

  // They're hidden and not removed, since one of them may be in her hand.
  <g class="handles" class.tiny={min(roof.width, roof.height) < least_grab_size * 0.75}>
    for flank in [Side.left, :right] {
      for end in [Side.front, :rear] {
        x = if flank == :left { roof.x } else { roof.x + roof.width }
        y = if end == :rear { roof.y } else { roof.y + roof.height }
        <Grabbable
          piece={piece}
          grip={:corner(flank, end)}
          class="handle"
          data-corner="{end.name}-{flank.name}"
        >
          <circle class="reach" cx={x} cy={y} r="11"/>
          <circle class="knob" cx={x} cy={y} r="4.5"/>
        </Grabbable>
      }
    }
  </g>
}
