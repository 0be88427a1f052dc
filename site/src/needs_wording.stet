// How the shed stands with her needs, in sentences.
import ./impasse { Impasse, Need }
import ./needs { height_shortfall, size_shortfall, slide_to_leave }
import ./plan { Level, Plan, min_shed_side }
import ./units { metres, size, square_metres }
import ./wording { least_height_name, level_name, the_patch }
import ./zoning

// A sentence for each way in which the shed is smaller or lower than she needs.
pub fn shortfalls(current: Plan) -> List<Text> {
  (needs, shed) = (current.needs, current.shed)
  (width, depth) = size_shortfall(needs, shed)
  var sentences = List<Text>()
  if width > 0 {
    sentences.push("The shed is {metres(width)} narrower than you need.")
  }

  if depth > 0 {
    sentences.push("The shed is {metres(depth)} less deep than you need.")
  }

  for level in Level.all {
    length = height_shortfall(needs, shed, level)
    if length == 0 { continue }
    name = level_name(shed.roof.shape, level)
    verb = if (shed.roof.shape, level) == (:gable, :eaves) { "are" } else { "is" }
    sentences.push("Its {name} {verb} {metres(length)} lower than you need.")
  }

  sentences
}

// A sentence for each patch that the shed stands on.
pub fn trespasses(current: Plan) -> List<Text> {
  var sentences = List<Text>()
  for index, patch in current.needs.patches {
    slide = slide_to_leave(patch, current.shed)
    if slide == 0 { continue }
    sentences.push("The shed is {metres(slide)} onto {the_patch(current.needs, index)}.")
  }

  sentences
}

// That nothing will do, and then her way on.
pub fn impasse_words(current: Plan, impasse: Impasse) -> Text {
  :needs_clash(named) = impasse else return no_room_words(current)
  names = named.map(need => need_name(current, need))
  way_on = match names {
    [] => "More than one of your needs has to give."
    [only] => "There's a way if you give up {only}."
    else => {
      last = names.size - 1
      "There's a way if you give up any one of these: {names[..last].join(", ")} or {names[last]}."
    }
  }

  "Nothing will do it. However this shed is moved, turned or cut down, it misses one of the city's rules or one of your needs. {way_on}"
}

fn no_room_words(current: Plan) -> Text {
  site = current.site
  words = "Nothing will do it. Even a low shed of {size(min_shed_side, min_shed_side)} breaks a rule wherever it stands on this lot, so you'll have to apply."
  over = zoning.ground_covered_already(site) - zoning.coverage_limit(site.lot)
  if over <= 0 { return words }
  "{words} The existing roofs are {square_metres(over)} over the coverage limit already."
}

fn need_name(current: Plan, need: Need) -> Text {
  match need {
    :size => "the least size"
    :height(level) => "the {least_height_name(current.shed.roof.shape, level)}"
    :patch(index) => the_patch(current.needs, index)
  }
}
