// What only the paper lists, since it has no questions to read the measurements from.
import ./geometry { Rect }
import ./plan { Level, Lot, Plan, Roof, min_shed_side }
import ./state
import ./units { metres, size }
import ./wording { boundary_name, building_name, capitalized, least_height_name, patch_name }

pub view Measurements() {
  <div class="measurements">
    <Listing heading="Your shed, as you entered it" lines={shed_lines(state.shown)}/>
    <Listing heading="Your needs" lines={need_lines(state.shown)}/>
    <Listing heading="What's there already" lines={building_lines(state.shown)}/>
  </div>
}

view Listing(heading: Str, lines: List<Text>) {
  if lines.is_empty() { return }

  <section>
    <h2>{heading}</h2>
    <ul>
      for line in lines { <li>{line}</li> }
    </ul>
  </section>
}

fn shed_lines(current: Plan) -> List<Text> {
  shed = current.shed
  ["Walls: {size_and_place(current.site.lot, shed.walls())}.", "Roof: {roof_words(shed.roof)}."]
}

fn roof_words(roof: Roof) -> Text {
  (eaves, peak, overhang) = (metres(roof.eaves), metres(roof.peak), overhang_words(roof.overhang))
  match roof.shape {
    :flat => "flat at {eaves}, with {overhang}"
    :gable => {
      way = if roof.facing.is_flank() { "side to side" } else { "front to rear" }
      "a gable whose ridge runs {way}, with eaves at {eaves}, a ridge at {peak} and {overhang}"
    }
    :lean_to => "a lean-to that's high at the {roof.facing.name}, with edges at {eaves} and {peak} and {overhang}"
  }
}

fn need_lines(current: Plan) -> List<Text> {
  (needs, shape) = (current.needs, current.shed.roof.shape)
  var lines = List<Text>()
  if needs.length is not none or needs.breadth is not none {
    least = size(needs.length else min_shed_side, needs.breadth else min_shed_side)
    lines.push("Least size: {least}, either way round.")
  }

  for (level, least) in [(Level.eaves, needs.eaves), (Level.peak, needs.peak)] {
    height = least else continue
    aside = if (shape, level) == (:flat, :peak) { ", which a flat roof ignores" } else { "" }
    lines.push("{capitalized(least_height_name(shape, level))}: {metres(height)}{aside}.")
  }

  for index, patch in needs.patches {
    lines.push(
      "{patch_name(needs, index)} to stay off: {size_and_place(current.site.lot, patch.bounds())}."
    )
  }

  lines
}

fn building_lines(current: Plan) -> List<Text> {
  site = current.site
  List.filled_by(site.buildings.size, index => {
    building = site.buildings[index]
    overhang = overhang_words(building.overhang)
    "{building_name(site, index)}: {size_and_place(site.lot, building.walls())}, with {overhang}."
  })
}

fn overhang_words(overhang: Int) -> Text {
  if overhang == 0 { "no overhang" } else { "an overhang of {metres(overhang)}" }
}

fn size_and_place(lot: Lot, it: Rect) -> Text {
  (left, front) = (boundary_name(lot, :left), boundary_name(lot, :front))
  "{size(it.width(), it.depth())}, {metres(it.left)} from the {left} and {metres(it.front)} from the {front}"
}
