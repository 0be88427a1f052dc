import test_tabs { BrowserTab, css, open_blank_tab, open_tab }
import ./advice { headline, instructions }
import ./examples
import ./geometry { Side }
import ./helpers { boundary, garden_plan, house, needy_plan, open_site, read_out, shed_at }
import ./needs { will_do }
import ./needs_wording { shortfalls, trespasses }
import ./page_helpers { headlines, open_example, open_with, saved_plan, store_plan, unbroken }
import ./plan { Building, Lot, Plan, Roof, Shed, Site }
import ./rounding { round_suggestions }
import ./suggestions { suggestions }
import ./verdict { findings }
import ./wording { building_name, margin, reason, title }
import ./zoning

with test_tabs

test "the page opens with its question, and gives the rules that it goes by" {
  tab = open_tab("/")
  expect tab.texts(css("h1")) == ["Does my shed need permission?"]
  expect tab.texts(css(".rules li")) == [
    "Stand back. Its walls are at least 6.00 m from the front street, 3.00 m from any other street, and 1.00 m from a fence.",
    "Stay low. No part of its roof is over a limit that starts at 2.40 m on each boundary, and rises 0.40 m a metre to 4.00 m.",
    "Leave a garden. All the roofs together cover at most 35% of the lot. Overhangs count, and overlaps count once.",
    "Leave a path. Its walls are at least 0.60 m from any other building's, measured square to them.",
  ]
}

test "the README's example works as it's shown" {
  tab = open_example("A corner lot")
  expect tab.texts(css(".ruling h2, .failures h3, .failures strong")) == [
    "This needs a permit",
    "Right street",
    "0.90 m too close",
    "Height of the ridge",
    "0.46 m too high",
  ]
  ways: List<Text> = [
    "Move it 1.15 m to the left and 0.30 m to the front",
    "Trim it to 2.85 × 2.40 m",
  ]
  expect headlines(tab) == ways
  tab.click(unbroken("Use this: {ways[each(0..2)]}"))
  expect tab.texts(css(".ruling h2")) == ["No permit needed"]
}

fn expect_shown(tab: BrowserTab, selector: Str, wanted: [Text]) {
  expect tab.texts(css(selector)) == wanted.map(it => it.replace("\u{a0}", " "))
}

// The boundaries that a building's walls cross, each with how far in centimetres.
fn crossed_by(building: Building, lot: Lot) -> List<(Side, Int)> {
  [
    (Side.right, building.x + building.width - lot.width),
    (Side.rear, building.y + building.depth - lot.depth),
  ].filter(((_, length)) => length > 0)
}

fn pass_on(site: Site) -> Text {
  if site.buildings.all(it => crossed_by(it, site.lot).is_empty()) { return "No permit needed" }
  "No permit needed, if these measurements are right"
}

fn expect_each_crossing(tab: BrowserTab, site: Site) {
  var wanted = List<(Text, List<Int>)>()
  for index, building in site.buildings {
    crossed = crossed_by(building, site.lot)
    expect tab.count(css("#building-{index}.sticks-out")) == min(crossed.size, 1)
    if crossed.is_empty() { continue }
    name = building_name(site, index)
    subject = if name == building.kind.label { "The {name.lower_ascii()}" } else { name }
    places = crossed.map(((side, _)) => "# m past the {boundary(site.lot, side)}").join(" and ")
    wanted.push(("{subject} sticks out {places}.", crossed.map(((_, length)) => length * 100)))
  }

  if not wanted.is_empty() {
    wanted.push(("Only the part inside the lot is counted.", []))
  }

  expect tab.texts(css(".ruling h2 + .warning li")).map(it => read_out(it)) == wanted
}

// No claim says what a view draws, so this sees that none of the proved answer is lost on the way.
fn expect_the_whole_answer(tab: BrowserTab, current: Plan) {
  checks = findings(current.site, current.shed)
  for (list, passes) in [(".failures", false), (".passes", true)] {
    rows = checks.filter(it => it.passes() == passes)
    words = rows.flat_map(it => [title(current, it), margin(it), reason(current, it)])
    expect_shown(tab, "{list} li > :is(h3, strong, p)", words)
  }

  is_exempt = zoning.needs_no_permit(current.site, current.shed)
  expect_shown(tab, ".ruling h2", [
    if is_exempt { pass_on(current.site) } else { "This needs a permit" },
  ])
  expect_each_crossing(tab, current.site)
  offered = suggestions(current.site, current.needs, current.shed)
  offers = offered.flat_map(it => [headline(current, it), instructions(current, it)])
  expect_shown(tab, ".alternatives li :is(h3, p)", offers)
  expect_shown(tab, ".unmet li", shortfalls(current) + trespasses(current))
  has_way = will_do(current.site, current.needs, current.shed) or not offered.is_empty()
  expect tab.count(css(".no-way")) == if has_way { 0 } else { 1 }
}

test "the page shows the whole answer for each garden, and a button takes just its own shed" {
  set_time_limit(120s)
  tab = open_tab("/")
  for seed in 0..24 {
    current = garden_plan(seed)
    store_plan(tab, current)
    expect_the_whole_answer(tab, current)
    for suggestion in suggestions(current.site, current.needs, current.shed) {
      tab.click("Use this: {headline(current, suggestion)}")
      expect saved_plan(tab) == Plan { ..current, shed: suggestion.shed }
      expect_shown(tab, ".ruling h2", [pass_on(current.site)])
      tab.click("Undo")
    }
  }
}

test "her needs change nothing in the verdict, and a button leaves them as they were" {
  set_time_limit(120s)
  tab = open_tab("/")
  for seed in 0..16 {
    current = needy_plan(seed)
    store_plan(tab, current)
    expect_the_whole_answer(tab, current)
    suggestion = suggestions(current.site, current.needs, current.shed).first() else continue
    tab.click("Use this: {headline(current, suggestion)}")
    expect saved_plan(tab) == Plan { ..current, shed: suggestion.shed }
    expect_shown(tab, ".ruling h2, .unmet, .alternatives", [pass_on(current.site)])
  }
}

test "round figures change only the suggestions, and a button takes just the rounded shed" {
  set_time_limit(120s)
  tab = open_tab("/")
  verdict = css(".ruling, .findings li, .unmet, .no-way")
  for seed in 0..12 {
    current = needy_plan(seed)
    store_plan(tab, current)
    if will_do(current.site, current.needs, current.shed) { continue }
    said = tab.texts(verdict)
    tab.click("Round figures")
    expect tab.texts(verdict) == said and saved_plan(tab) == current
    offered = round_suggestions(current)
    offers = offered.flat_map(it => [headline(current, it), instructions(current, it)])
    expect_shown(tab, ".alternatives li :is(h3, p)", offers)
    for suggestion in offered {
      tab.click("Use this: {headline(current, suggestion)}")
      expect saved_plan(tab) == Plan { ..current, shed: suggestion.shed }
      expect_shown(tab, ".ruling h2, .unmet, .alternatives", [pass_on(current.site)])
      tab.click("Undo")
    }

    tab.click("Round figures")
    expect_the_whole_answer(tab, current)
  }
}

test "on a lot that has shrunk, the page names and marks each building that sticks out" {
  set_time_limit(120s)
  tab = open_tab("/")
  for seed in 0..24 {
    var current = garden_plan(seed)
    current.site.lot.width = 500 + 40 * seed
    current.site.lot.depth = 1500 - 30 * seed
    store_plan(tab, current)
    expect_the_whole_answer(tab, current)
  }
}

test "the page shows every failure of a shed that breaks all the checks it can" {
  site = Site {
    lot: Lot { width: 500, depth: 500 },
    buildings: List.filled(8, house(0, 0, 500, 500)),
  }

  shed = Shed {
    ..shed_at(50, 50, Roof { shape: :gable, eaves: 500, peak: 600 }),
    depth: 401,
    width: 401,
  }

  tab = open_with(site, shed)
  expect tab.texts(css(".ruling p")) == ["It misses 15 of 15 checks."]
  expect_the_whole_answer(tab, Plan { site, shed })
}

test "the paper has the corner lot's drawings and its whole answer, and none of the controls" {
  tab = open_tab("/")
  controls = [".toolbar", ".questions", ".alternatives button"]
  expect controls.all(it => tab.is_visible(css(it)))
  tab.set_printing(true)
  expect not controls.any(it => tab.is_visible(css(it)))
  for part in [".plan .boundary", "#building-0", "#building-1", "#shed"] {
    expect tab.is_visible(css(part))
  }

  expect tab.texts(css(".elevation .peak-height")) == ["3.60 m", "3.60 m"]
  expect tab.texts(css(".ruling h2, .failures strong"))
    == ["This needs a permit", "0.90 m too close", "0.46 m too high"]
  expect headlines(tab).size == 2 and tab.texts(css(".passes h3")).size == 7
  expect_the_whole_answer(tab, examples.corner_lot)
}

test "the paper has the whole answer for each garden" {
  set_time_limit(120s)
  tab = open_tab("/")
  tab.set_printing(true)
  for seed in 0..12 {
    store_plan(tab, garden_plan(seed))
    expect_the_whole_answer(tab, garden_plan(seed))
  }
}

test "the least miss of each rule is enough to need a permit" {
  near = Site { ..open_site, buildings: [house(1159, 1500, 100, 100)] }

  // 198.0001 m² is built on, and the shed has 12.
  full = Site { ..open_site, buildings: [house(100, 0, 1800, 1100), house(1999, 2999, 50, 50)] }
  (site, shed, miss) = each(
    (open_site, shed_at(99, 1500), "0.01 m too close"),
    (near, shed_at(700, 1500), "0.01 m too close"),
    (
      open_site,
      shed_at(102, 1500, Roof { shape: :flat, eaves: 281, peak: 281 }),
      "0.002 m too high",
    ),
    (full, shed_at(700, 1500), "0.0001 m² too much"),
  )

  tab = open_with(site, shed)
  expect tab.texts(css(".ruling h2, .failures strong")) == ["This needs a permit", miss]
}

test "an answer that's still being typed survives a reload" {
  tab = open_tab("/")
  tab.type("Lot width", "18")
  tab.reload()
  expect tab.value("Lot width") == "18.00"
}

test "a saved plan that can't be read gives way to the example" {
  tab = open_blank_tab()
  tab.store(:local, "plan", `{"site": {"lot": {"width": 0, "depth": 0}}}`)
  tab.visit("/")
  expect tab.value("Lot width") == "16.00"
}

test "the guide still works when nothing can be saved" {
  tab = open_tab("/")
  tab.set_storage_full(true)
  tab.click(unbroken("Use this: Trim it to 2.85 × 2.40 m"))
  expect tab.is_visible("No permit needed")
}

test "no run of clicks and keys breaks the page" {
  set_time_limit(120s)
  tab = open_tab("/")
  tab.run_random_steps(150)
}

test "each step fits a phone, where a strip leads to the verdict" {
  tab = open_tab("/")
  expect not tab.is_visible(css(".verdict-strip"))
  tab.resize(each(320, 360), 740)
  for step in ["Streets", "Buildings", "Shed", "Roof", "Needs"] {
    tab.click(step)
    expect not tab.overflows_horizontally(css("html"))
    expect not tab.overflows_horizontally(css("[role=tablist]"))
  }

  expect tab.texts(css(".verdict-strip strong")) == ["Needs a permit"]
  tab.click(css(".verdict-strip"))
  expect tab.is_focused(css("#verdict"))
  tab.click(unbroken("Use this: Trim it to 2.85 × 2.40 m"))
  expect tab.texts(css(".verdict-strip strong")) == ["No permit needed"]
}
