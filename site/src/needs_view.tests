import test_tabs { BrowserTab, css }
import ./examples { Example }
import ./helpers { house, open_site, patch, plan_a, shed_at, slim_plan }
import ./page_helpers { add_patch, answer, headlines, misses, open_at, open_with }
import ./plan { Needs, Plan, Roof, Site }

with test_tabs

const clash = "Nothing will do it. However this shed is moved, turned or cut down, it misses one of the city's rules or one of your needs."
const no_room = "Nothing will do it. Even a low shed of 1.50 × 1.50 m breaks a rule wherever it stands on this lot, so you'll have to apply."

fn least_size(tab: BrowserTab, length: Str, breadth: Str) {
  tab.click("Needs")
  answer(tab, "Least length", length)
  answer(tab, "Least breadth", breadth)
}

fn notes(tab: BrowserTab) -> List<Text> { tab.texts(css(".verdict + .unmet li")) }
fn no_way(tab: BrowserTab) -> Text { tab.texts(css(".no-way")).join(" ") }

test "plan A's trim grows with her least size until nothing will do, and a full lot blames no need" {
  tab = open_at(plan_a, "Needs")
  expect headlines(tab).has("Trim it to 4.00 × 1.50 m")
  least_size(tab, "2", "2")
  expect headlines(tab).has("Trim it to 2.00 × 3.00 m")
  least_size(tab, "2.45", "2.45")
  expect headlines(tab) == []
  expect no_way(tab) == "{clash} There's a way if you give up the least size."
  least_size(tab, "", "")
  tab.click("Lot")
  answer(tab, "Lot depth", "23")
  for length in ["", "2.45", "8"] {
    least_size(tab, length, length)
    expect no_way(tab)
      == "{no_room} The existing roofs are 5.20 m² over the coverage limit already."
  }
}

test "roofs that are just on the coverage limit aren't said to be over it" {
  tab = open_with(Site { ..open_site, buildings: [house(0, 0, 2000, 1050)] }, shed_at(700, 2000))
  expect no_way(tab) == no_room
}

test "the narrow garden's lowering goes once it's too low, and all go if the shed is already" {
  tab = open_at(Example.narrow.plan(), "Needs")
  answer(tab, "Least height of the high edge", "2.76")
  four = headlines(tab)
  expect four.size == 4 and four.has("Lower the high edge to 2.76 m")
  expect misses(tab) == ["0.24 m too high"]
  answer(tab, "Least height of the high edge", "2.77")
  expect headlines(tab) == four.filter(it => not it.starts_with("Lower"))
  expect ["Turn", "Move", "Trim"].all(way => headlines(tab).any(it => it.starts_with(way)))
  expect notes(tab) == [] and misses(tab) == ["0.24 m too high"]
  answer(tab, "Least height of the low edge", "2.21")
  expect notes(tab) == ["Its low edge is 0.01 m lower than you need."]
  expect headlines(tab) == [] and no_way(tab) == "" and tab.is_visible(css(".on-hold"))
  expect misses(tab) == ["0.24 m too high"]
}

test "every shortfall and every patch that it's on is given exactly, under a plain pass" {
  patches = [
    patch(:tree, 600, 1400, 130, 500), patch(:drain, 0, 0, 50, 50),
    patch(:tree, 800, 1793, 200, 200),
  ]
  needs = Needs { length: 312, breadth: 425, eaves: 251, peak: 333, patches }
  shed = shed_at(700, 1500, Roof { shape: :gable, eaves: 240, peak: 300 })
  tab = open_with(open_site, shed, needs: needs)
  expect notes(tab) == [
    "The shed is 0.25 m narrower than you need.",
    "The shed is 0.12 m less deep than you need.",
    "Its eaves are 0.11 m lower than you need.",
    "Its ridge is 0.33 m lower than you need.",
    "The shed is 0.30 m onto Tree 1.",
    "The shed is 0.07 m onto Tree 2.",
  ]
  expect tab.texts(css(".ruling h2")) == ["No permit needed"] and headlines(tab) == []
}

test "a shed on a patio still passes, and is offered ways off it until it only touches" {
  tab = open_at(Example.empty.plan(), "Needs")
  add_patch(tab, "Patio", ["3", "4", "4.5", "19"])
  expect tab.texts(css(".verdict:not(.fails, .qualified) h2")) == ["No permit needed"]
  expect tab.texts(css(".passes p")).any(it => it.starts_with("Roofs cover 9.86 m²,"))
  expect notes(tab) == ["The shed is 0.50 m onto the patio."]
  expect tab.texts(css(".alternatives h2")) == ["To suit your needs"]
  expect headlines(tab).has("Move it 0.50 m to the left")
    and headlines(tab).has("Trim it to 2.50 × 2.50 m")
  answer(tab, "From the left fence", "5")
  expect tab.count(css(".unmet, .alternatives")) == 0
}

test "a slim lot takes a turned mix, whatever the least ridge, until one need or two have to give" {
  needs = Needs { ..slim_plan.needs, peak: each(none, some(500)) }
  tab = open_at(Plan { ..slim_plan, needs }, "Needs")
  expect notes(tab) == []
    and tab.texts(css(".alternatives li p")) == [
      "Turn it a quarter clockwise. Then make it 3.00 × 4.00 m and stand it 1.00 m from the left fence and 2.40 m from the rear fence.",
    ]
  least_size(tab, "3.5", "3.01")
  expect no_way(tab) == "{clash} There's a way if you give up the least size."
  add_patch(tab, "Flower bed", ["5", "26"])
  expect no_way(tab) == "{clash} More than one of your needs has to give."
  least_size(tab, "3.5", "2.5")
  expect no_way(tab) == "{clash} There's a way if you give up the flower bed."
}

test "several needs are named if any one of them would leave a way" {
  // Only a strip of 2 m is left, by the left fence, where a flat roof this wide can be 2.80 m high.
  patches = [patch(:patio, 300, 0, 1700, 3000)]
  shed = shed_at(700, 1500, Roof { shape: :flat, eaves: 290, peak: 290 })
  tab = open_with(open_site, shed, needs: Needs { length: 200, breadth: 200, eaves: 281, patches })
  expect no_way(tab)
    == "{clash} There's a way if you give up any one of these: the least size, the least height of the roof or the patio."
}
