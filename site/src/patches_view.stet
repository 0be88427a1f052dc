// The patches, seen from above.
import ./frame { Area, Frame, Point }
import ./plan { Needs }
import ./shapes { Rectangle }
import ./wording { patch_name }

// About how much room a name takes.
const letter_width = 6.0
const line_height = 13.0

pub view PatchGround(area: Area) {
  <Rectangle class="ground" area={area}/>
  <Rectangle class="dotted" fill="url(#dots)" area={area}/>
}

// These go over the roofs, so that a patch that's under one can still be made out. Their names keep
// off what's `taken`, and off each other, where they can.
pub view PatchEdges(needs: Needs, frame: Frame, taken: List<Area>) {
  for index, place in name_places(needs, frame, taken) key index {
    (area, at) = (frame.area(needs.patches[index].bounds()), place.middle())
    angle = if place.height > place.width { -90 } else { 0 }

    <g class="patch-edge">
      <Rectangle class="halo" area={area}/>
      <Rectangle area={area}/>
      <text transform="translate({at.x} {at.y}) rotate({angle})">{patch_name(needs, index)}</text>
    </g>
  }
}

fn name_places(needs: Needs, frame: Frame, taken: [Area]) -> List<Area> {
  var places = List<Area>()
  for index, patch in needs.patches {
    length = F64(patch_name(needs, index).char_count()) * letter_width
    choices = places_for(frame.area(patch.bounds()), length)
    free = choices.first_where(it => not it.meets_any(taken) and not it.meets_any(places))
    places.push(free else choices[0])
  }

  places
}

// A name goes across its patch if it fits, and otherwise along it, below it or above it.
fn places_for(patch: Area, length: F64) -> List<Area> {
  (middle, top, bottom) = (patch.middle(), patch.y, patch.y + patch.height)
  var places = List<Area>()
  var levels: List<F64> = [bottom + line_height * 0.7, top - line_height * 0.7]
  if length <= patch.width {
    levels =
      [middle.y, bottom - line_height, top + line_height].filter(y => top < y < bottom) + levels
  } else if length <= patch.height {
    places.push(Area.around(middle, line_height, length))
  }

  places + levels.map(y => Area.around(Point { ..middle, y }, length, line_height))
}
