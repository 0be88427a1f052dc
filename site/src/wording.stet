// What things are called, and each finding in a sentence.
import ./geometry { Side }
import ./groups { Group }
import ./plan { Level, Lot, Needs, Plan, Shape, Site }
import ./ruling { crossings }
import ./units { metres, metres_from_mm, square_metres }
import ./verdict { Finding, miss_at_cap, miss_beside }
import ./zoning

// Things of one kind are told apart by a number, which one that's alone of its kind doesn't have.
data Name { label: Text, number: Int? }

fn Name.new(labels: [Text], index: Int) -> Name {
  label = labels[index]
  if labels.count(it => it == label) == 1 { return Name { label, number: none } }
  Name { label, number: labels[..index].count(it => it == label) + 1 }
}

fn Name.alone(self) -> Text {
  if @number is some(number) { "{@label} {number}" } else { @label }
}

// It's "the tree", but "Tree 2".
fn Name.in_a_sentence(self) -> Text {
  if @number is none { "the {@label.lower_ascii()}" } else { @alone() }
}

fn building_labels(site: Site) -> List<Text> { site.buildings.map(it => Text(it.kind.label)) }
fn patch_labels(needs: Needs) -> List<Text> { needs.patches.map(it => Text(it.kind.label)) }

pub fn building_name(site: Site, index: Int) -> Text { Name(building_labels(site), index).alone() }
pub fn patch_name(needs: Needs, index: Int) -> Text { Name(patch_labels(needs), index).alone() }

pub fn row_name(current: Plan, group: Group, index: Int) -> Text {
  match group {
    :buildings => building_name(current.site, index)
    :patches => patch_name(current.needs, index)
  }
}

fn the_building(site: Site, index: Int) -> Text {
  Name(building_labels(site), index).in_a_sentence()
}

pub fn the_patch(needs: Needs, index: Int) -> Text {
  Name(patch_labels(needs), index).in_a_sentence()
}

pub fn boundary_name(lot: Lot, side: Side) -> Text {
  "{side.name} {if lot.has_street(side) { "street" } else { "fence" }}"
}

pub table level_name(shape: Shape, level: Level) -> Str {
  :flat    | _      => "roof"
  :gable   | :eaves => "eaves"
  :gable   | :peak  => "ridge"
  :lean_to | :eaves => "low edge"
  :lean_to | :peak  => "high edge"
}

// A flat roof has no use for the second least height, but she can still see it and clear it.
pub fn least_height_name(shape: Shape, level: Level) -> Text {
  if (shape, level) == (:flat, :peak) { return "least height of a ridge or high edge" }
  "least height of the {level_name(shape, level)}"
}

pub fn capitalized(words: Str) -> Text { "{words[..1].upper_ascii()}{words[1..]}" }

// A sentence for each building whose walls cross a boundary.
pub fn crossing_warnings(site: Site) -> List<Text> {
  var sentences = List<Text>()
  for index, building in site.buildings {
    places = crossings(site.lot, building)
      .map(it => "{metres(it.length)} past the {boundary_name(site.lot, it.side)}")
    if places.is_empty() { continue }
    sentences.push("{capitalized(the_building(site, index))} sticks out {places.join(" and ")}.")
  }

  sentences
}

// What a drag has done to a building.
pub fn drag_report(before: Site, after: Site, index: Int) -> Text {
  (was, now) = (before.buildings[index], after.buildings[index])
  change = if (was.width, was.depth) == (now.width, now.depth) { "moved" } else { "resized" }
  "{capitalized(the_building(after, index))} has been {change}. Undo puts it back."
}

pub fn title(current: Plan, finding: Finding) -> Text {
  match finding.rule {
    :setback(side) => capitalized(boundary_name(current.site.lot, side))
    :height(level, _) => "Height of the {level_name(current.shed.roof.shape, level)}"
    :coverage => "Ground covered"
    :gap(index) => "Gap to {building_name(current.site, index).lower_ascii()}"
  }
}

// How far the limit is missed, or how much room is left.
pub fn margin(finding: Finding) -> Text {
  miss = finding.miss()
  if miss == 0 { return "right on the limit" }
  amount = if finding.rule == :coverage {
    square_metres(miss.abs())
  } else {
    metres_from_mm(miss.abs())
  }

  if miss < 0 { return "{amount} to spare" }
  match finding.rule {
    :setback(_) | :gap(_) => "{amount} too close"
    :height(_, _) => "{amount} too high"
    :coverage => "{amount} too much"
  }
}

pub fn reason(current: Plan, finding: Finding) -> Text {
  (length, limit) = (metres_from_mm(finding.measured.abs()), metres_from_mm(finding.limit))
  match finding.rule {
    :setback(_) if finding.measured < 0 =>
      "The wall is {length} past it, and has to be {limit} inside."
    :setback(_) => "The wall is {length} from it, and has to be at least {limit}."
    :gap(_) if finding.measured < 0 =>
      "The walls overlap until the shed slides {length}, and have to be {limit} apart."
    :gap(_) =>
      "Measured square to them, the walls are {length} apart, and have to be at least {limit}."
    :height(level, side) => height_reason(current, finding, level, side)
    :coverage => coverage_reason(current, finding)
  }
}

fn height_reason(current: Plan, finding: Finding, level: Level, nearest: Side) -> Text {
  (height, limit) = (metres_from_mm(finding.measured), metres_from_mm(finding.limit))
  if finding.limit == zoning.height_cap * 10 {
    return "The roof reaches {height}, and nothing may be over {limit}."
  }

  var words =
    "The roof reaches {height} at {place(current, level, nearest)}, where the limit is {limit}."
  for side in Side.all {
    if side == nearest { continue }
    miss = miss_beside(current.site.lot, current.shed, level, side) else continue
    words.add(
      " By the {boundary_name(current.site.lot, side)} it's {metres_from_mm(miss)} too high."
    )
  }

  if miss_at_cap(current.shed, level) is some(miss) {
    words.add(
      " Wherever it stands, it's {metres_from_mm(miss)} over the {metres(zoning.height_cap)} that's allowed."
    )
  }

  words
}

fn place(current: Plan, level: Level, side: Side) -> Text {
  distance = zoning.roof_distance_mm(current.site.lot, current.shed, level, side)
  boundary = boundary_name(current.site.lot, side)
  "{metres_from_mm(distance.abs())} {if distance < 0 { "past" } else { "from" }} the {boundary}"
}

fn coverage_reason(current: Plan, finding: Finding) -> Text {
  (covered, limit) = (square_metres(finding.measured), square_metres(finding.limit))
  totals = "Roofs cover {covered}, and {zoning.coverage_percent}% of the lot is {limit}."
  roofs = current.site.roof_outlines() + [current.shed.roof_outline()]
  overlap = roofs.sum(it => it.overlap(current.site.lot.bounds()).area()) - finding.measured
  if overlap == 0 { return totals }
  "{totals} Counting overlaps once has saved {square_metres(overlap)}."
}
