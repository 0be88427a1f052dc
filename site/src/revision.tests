// Rows of changes, as she makes them on the page: the lot's sizes, a field's numbers, and turns.
import random
import test_tabs { css, open_tab }
import ./examples { Example }
import ./helpers { boundary, garden_plan, house, measures_of, patch, plan_a }
import ./measures { limits_of }
import ./page_helpers { answer, misses, open_at, open_plan, saved_plan, store_plan }
import ./pieces { Piece }
import ./plan { Lot, Needs, Site }
import ./units { bare_metres }

with test_tabs

test "a slip in the lot's width that's corrected leaves the buildings and the verdict alone" {
  tab = open_plan(plan_a)
  answer(tab, "Lot width", "6")
  answer(tab, "Lot width", "16")
  expect saved_plan(tab) == plan_a
  expect tab.texts(css(".failures h3, .failures strong")) == ["Ground covered", "6.00 m² too much"]
}

// On a lot that's 6 m wide, this shed is nearer to the right fence than to the left one.
const near_the_left = Plan { ..plan_a, shed: plan_a.shed.at(150, 2050) }

test "slips in the lot's size that are corrected leave the shed by its own fences" {
  tab = open_plan(near_the_left)
  answer(tab, "Lot width", "6")
  answer(tab, "Lot depth", "15")
  answer(tab, "Lot width", "16")
  answer(tab, "Lot depth", "25")
  expect saved_plan(tab) == near_the_left
  expect tab.texts(css(".distance")) == ["1.50 m", "1.50 m"]
  tab.click("Undo")
  expect saved_plan(tab).site.lot == Lot { width: 1600, depth: 1500 }
}

// Where a wall ends up, one way, if the lot goes straight from one length to another.
fn wall_after(wall: Int, length: Int, from: Int, to: Int) -> Int {
  beyond = from - wall - length
  max(0, min(if beyond < wall { to - beyond - length } else { wall }, to - length))
}

fn resized_once(start: Plan, lot: Lot) -> Plan {
  (was, shed) = (start.site.lot, start.shed)
  x = wall_after(shed.x, shed.width, was.width, lot.width)
  y = wall_after(shed.y, shed.depth, was.depth, lot.depth)
  Plan { site: Site { ..start.site, lot }, shed: shed.at(x, y) }
}

test "any row of changes to the lot's size leaves the plan as its last size alone would" {
  set_time_limit(120s)
  seed = each(0..6)
  start = garden_plan(seed)
  tab = open_plan(start)
  var rng = random.new(seed), lot = copy start.site.lot
  for _ in 0..8 {
    length = 500 + rng.below(2000)
    is_width = rng.below(2) == 0
    label = if is_width { "Lot width" } else { "Lot depth" }
    answer(tab, label, bare_metres(length))
    if is_width { lot.width = length } else { lot.depth = length }
    expect saved_plan(tab) == resized_once(start, lot)

    // None of these changes the plan, so the row goes on.
    match rng.below(5) {
      0 => answer(tab, label, "150")
      1 => for target in ["Shed on the plan", "Lot"] { tab.click(target) }
      2 => for target in ["Undo", "Redo"] { tab.click(target) }
      3 => {
        tab.type(label, "5")
        tab.press("escape")
      }
      else => {}
    }
  }

  answer(tab, "Lot width", bare_metres(start.site.lot.width))
  answer(tab, "Lot depth", bare_metres(start.site.lot.depth))
  expect saved_plan(tab) == start
}

test "a size that's changed straight back leaves even a shed that a link put off the lot" {
  start = Plan { ..plan_a, shed: plan_a.shed.at(1500, 2400) }
  tab = open_plan(start)
  for (label, slip, size) in [("Lot width", "6", "16"), ("Lot depth", "52", "25")] {
    answer(tab, label, slip)
    answer(tab, label, size)
    expect saved_plan(tab) == start
  }
}

test "a row of sizes doesn't bring back a shed that has been moved since, here or in another tab" {
  first = open_plan(near_the_left)
  mover = if each(true, false) { first } else { open_tab("/") }
  answer(first, "Lot width", "18")
  mover.press_in("Shed on the plan", "right")
  answer(first, "Lot width", "16")
  expect saved_plan(first) == Plan { ..plan_a, shed: plan_a.shed.at(160, 2050) }
}

test "a corrected width leaves the shed where it was, and Undo goes back into the row" {
  tab = open_at(Example.narrow.plan(), "Shed")
  answer(tab, "From the left fence", "0.9")
  for width in ["5.5", "3"] { answer(tab, "Shed width", width) }
  expect tab.value("From the left fence") == "0.90"
  tab.click("Undo")
  expect tab.value("Shed width") == "5.50"
  answer(tab, "Shed width", "3.5")
  expect tab.value("From the left fence") == "0.90" and tab.value("Shed width") == "3.50"
}

test "corrected eaves leave the ridge as it was, unless something else was changed between" {
  tab = open_at(Example.empty.plan(), "Roof")
  for height in ["4.1", "2.1"] { answer(tab, "Height of the eaves", height) }
  expect tab.value("Height of the ridge") == "2.90" and tab.is_visible("No permit needed")
  answer(tab, "Height of the eaves", "4.1")
  answer(tab, "Overhang", "0.3")
  answer(tab, "Height of the eaves", "2.1")
  expect tab.value("Height of the ridge") == "4.10"
}

test "a reload ends a row, so eaves that are corrected after one leave the ridge up" {
  tab = open_at(Example.empty.plan(), "Roof")
  answer(tab, "Height of the eaves", "4.1")
  tab.reload()
  expect tab.is_disabled("Undo")
  tab.click("Roof")
  answer(tab, "Height of the eaves", "2.1")
  expect tab.value("Height of the ridge") == "4.10" and tab.is_visible("This needs a permit")
}

test "a house that's typed too wide stays where it is, and correcting that gives plan A again" {
  tab = open_plan(plan_a)
  tab.click("House on the plan")
  answer(tab, "Width", "12")
  expect tab.value("From the left fence") == "6.00"
  expect tab.texts(css(".warning li"))[0] == "The house sticks out 2.00 m past the right fence."
  expect misses(tab) == ["17.00 m² too much"]
  tab.click("Measure Garage")
  for depth in ["6", "7"] { answer(tab, "Depth", depth) }
  tab.click("Measure House")
  answer(tab, "Width", "9")
  expect saved_plan(tab) == plan_a and misses(tab) == ["6.00 m² too much"]
  for depth in ["21", "11"] { answer(tab, "Depth", depth) }
  expect saved_plan(tab) == plan_a
}

test "a house that sticks out takes its true measurement back after a slip" {
  (label, slip, was) = each(("Width", "5", "9"), ("From the left fence", "0", "6"))
  tab = open_plan(plan_a)
  answer(tab, "Lot width", "8")
  before = saved_plan(tab)
  tab.click("House on the plan")
  answer(tab, label, slip)
  expect saved_plan(tab) != before
  answer(tab, label, was)
  expect saved_plan(tab) == before
}

// A garden with a gable, every need and at least one building and patch. With an odd seed, those
// two stick out.
fn full_plan(seed: Int) -> Plan {
  var start = garden_plan(seed)
  lot = start.site.lot
  (x, y) = if seed % 2 == 1 { (lot.width - 100, lot.depth - 100) } else { (300, 700) }
  start.site.buildings = [house(x, y, 400, 500)]
  start.needs = Needs {
    length: 200,
    breadth: 160,
    eaves: 190,
    peak: 200,
    patches: [patch(:patio, x, y, 300, 200)],
  }

  start.shed.roof.shape = :gable
  start
}

// What to press to reach a measurement's field on a full plan, and the field's label.
fn field_of(lot: Lot, measure: Measure) -> (Text, Text)? {
  match measure {
    :lot_width => ("Lot", "Lot width")
    :lot_depth => ("Lot", "Lot depth")
    :width(:shed) => ("Shed", "Shed width")
    :depth(:shed) => ("Shed", "Shed depth")
    :width(piece) => (opener_of(piece), "Width")
    :depth(piece) => (opener_of(piece), "Depth")
    :distance(:building(_) | :patch(_), :right | :rear) => none
    :distance(piece, side) => (opener_of(piece), "From the {boundary(lot, side)}")
    :building_overhang(_) => ("House on the plan", "Roof overhang")
    :shed_overhang => ("Roof", "Overhang")
    :eaves => ("Roof", "Height of the eaves")
    :peak => ("Roof", "Height of the ridge")
    :least(:length) => ("Needs", "Least length")
    :least(:breadth) => ("Needs", "Least breadth")
    :least(:height(:eaves)) => ("Needs", "Least height of the eaves")
    :least(:height(:peak)) => ("Needs", "Least height of the ridge")
  }
}

table opener_of(piece: Piece) -> Text {
  :shed        => "Shed"
  :building(_) => "House on the plan"
  :patch(_)    => "Patio on the plan"
}

test "in every field, a row of numbers ends as the last alone would, and the first brings all back" {
  set_time_limit(120s)
  seed = each(0..2)
  start = full_plan(seed)
  tab = open_plan(start)
  var rng = random.new(seed)
  for measure in measures_of(start) {
    (opener, label) = field_of(start.site.lot, measure) else continue
    tab.press_in(opener, "enter")
    limits = limits_of(start, measure)
    for length in [limits.most, limits.least + rng.below(limits.most - limits.least + 1)] {
      answer(tab, label, bare_metres(length))
      expect saved_plan(tab) == editing.with_value(start, measure, length)
    }

    answer(tab, label, bare_metres(value_of(start, measure)))
    expect saved_plan(tab) == start
  }
}

test "each quarter turn is about where the shed first stood, so four leave the plan as it was" {
  tab = open_at(Example.empty.plan(), "Shed")
  answer(tab, "Shed width", "6")
  answer(tab, "From the rear fence", "0.5")
  before = saved_plan(tab)
  for (left, rear) in [("3.75", "0.00"), ("2.00", "0.50"), ("3.75", "0.00"), ("2.00", "0.50")] {
    tab.click("Turn it a quarter")
    expect tab.value("From the left fence") == left and tab.value("From the rear fence") == rear
  }

  expect saved_plan(tab) == before and tab.is_visible("This needs a permit")
}

test "Undo goes back into a row of turns, and any other change ends it" {
  tab = open_at(Example.empty.plan(), "Shed")
  answer(tab, "Shed width", "6")
  answer(tab, "From the rear fence", "0.5")
  for target in ["Turn it a quarter", "Turn it a quarter", "Undo", "Turn it a quarter"] {
    tab.click(target)
  }

  expect tab.value("From the rear fence") == "0.50"
  tab.click("Undo")
  tab.press_in("Shed on the plan", "right")
  tab.click("Turn it a quarter")
  expect tab.value("From the left fence") == "2.10" and tab.value("From the rear fence") == "1.75"
}

test "however the shed stands, every second quarter turn puts its walls back, and the fourth all" {
  set_time_limit(120s)
  tab = open_tab("/")
  tab.click("Shed")
  for seed in 0..12 {
    var start = garden_plan(seed)
    (lot, shed) = (start.site.lot, start.shed)

    // It's against each boundary in turn, where a turn has to slide it.
    start.shed = [
      shed.at(0, shed.y),
      shed.at(shed.x, 0),
      shed.at(lot.width - shed.width, shed.y),
      shed.at(shed.x, lot.depth - shed.depth),
    ][seed % 4]
    store_plan(tab, start)
    for quarters in 1..=8 {
      tab.click("Turn it a quarter")
      now = saved_plan(tab)
      expect lot.bounds().encloses(now.shed.walls()) and now.site == start.site
      expect (now == start) == (quarters % 4 == 0)
      if quarters % 2 == 0 { expect now.shed.walls() == start.shed.walls() }
    }
  }
}
