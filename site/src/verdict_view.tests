import test_tabs { BrowserTab, css, open_tab }
import ./helpers { house, open_site, plan_a, shed_at }
import ./page_helpers { answer, drawn, link_to, open_plan, open_with, saved_plan }
import ./plan { Lot, Roof, Site }

with test_tabs

fn failures(tab: BrowserTab) -> List<Text> { tab.texts(css(".failures li > :is(h3, strong, p)")) }

test "the first example misses the side street and the height limit" {
  tab = open_tab("/")
  expect tab.texts(css(".ruling h2, .ruling p"))
    == ["This needs a permit", "It misses 2 of 9 checks."]
  expect failures(tab) == [
    "Right street",
    "0.90 m too close",
    "The wall is 2.10 m from it, and has to be at least 3.00 m.",
    "Height of the ridge",
    "0.46 m too high",
    "The roof reaches 3.60 m at 1.85 m from the right street, where the limit is 3.14 m. By the rear fence it's 0.12 m too high.",
  ]
  expect tab.texts(css(".passes strong")) == [
    "14.80 m to spare",
    "0.20 m to spare",
    "8.90 m to spare",
    "0.48 m to spare",
    "24.41 m² to spare",
    "5.20 m to spare",
    "7.10 m to spare",
  ]
}

test "a shed that's on two limits needs no permit" {
  tab = open_with(open_site, shed_at(100, 600))
  expect tab.texts(css(".ruling h2, .ruling p")) == ["No permit needed", "It passes all 6 checks."]
  expect tab.count(css(".passes strong", text: "right on the limit")) == 2
  expect failures(tab) == []
}

test "a corner lot reports each street by its own amount" {
  tab = open_with(Site { lot: Lot { ..open_site.lot, has_left_street: true } }, shed_at(255, 480))
  expect tab.texts(css(".failures h3, .failures strong"))
    == ["Front street", "1.20 m too close", "Left street", "0.45 m too close"]
}

test "overlapping roofs count once, and the bar shows the totals" {
  // 150 m² and 100 m² share 50, and the shed adds 12.
  site = Site { ..open_site, buildings: [house(0, 600, 1500, 1000), house(1000, 600, 1000, 1000)] }
  tab = open_with(site, shed_at(700, 2000))
  expect failures(tab) == [
    "Ground covered",
    "2.00 m² too much",
    "Roofs cover 212.00 m², and 35% of the lot is 210.00 m². Counting overlaps once has saved 50.00 m².",
  ]

  expect bar_share(tab, ".already", "width") == "200.0"
  expect bar_share(tab, ".with-shed", "width") == "212.0"
  expect bar_share(tab, ".limit", "x") == "210.0"
}

// In square metres, given that 212 of them take up 90% of the bar.
fn bar_share(tab: BrowserTab, part: Str, name: Str) -> Text {
  percent = tab.attribute(css(".coverage-bar {part}"), name)?.replace("%", "").to_float() else 0.0
  (percent / 90.0 * 212.0).to_fixed(1)
}

test "a roof over the fence, a roof over the cap and walls that overlap are each put in words" {
  site = Site { ..open_site, buildings: [house(0, 0, 100, 100), house(380, 600, 1000, 1000)] }
  roof = Roof { shape: :lean_to, facing: :right, eaves: 240, peak: 450, overhang: 40 }
  expect failures(open_with(site, shed_at(10, 1000, roof)))[3..] == [
    "Height of the low edge",
    "0.12 m too high",
    "The roof reaches 2.40 m at 0.30 m past the left fence, where the limit is 2.28 m.",
    "Height of the high edge",
    "0.50 m too high",
    "The roof reaches 4.50 m, and nothing may be over 4.00 m.",
    "Gap to house 2",
    "0.90 m too close",
    "The walls overlap until the shed slides 0.30 m, and have to be 0.60 m apart.",
  ]
}

const qualified = "No permit needed, if these measurements are right"
const counted = "Only the part inside the lot is counted."

fn warning(tab: BrowserTab) -> List<Text> { tab.texts(css(".ruling h2 + .warning li")) }

test "a link with a house over the fence gets a qualified pass, on a desktop, a phone and paper" {
  var linked = copy plan_a
  linked.site.buildings[0].x = 1200
  tab = open_tab(link_to(linked))
  for is_printing in [false, true, false] {
    tab.set_printing(is_printing)
    expect tab.texts(css(".ruling h2")) == [qualified]
    expect warning(tab) == ["The house sticks out 5.00 m past the right fence.", counted]
    expect tab.has_text(css(".passes"), "Roofs cover 91.00")
  }

  tab.resize(360, 740)
  expect tab.texts(css(".verdict-strip strong")) == [qualified]
  expect tab.count(css(".qualified:is(.verdict, .verdict-strip, .shed)")) == 3
  expect not tab.overflows_horizontally(css("html"))
}

test "a slip in the lot's width is warned of until it's corrected" {
  tab = open_plan(plan_a)
  answer(tab, "Lot width", "6")
  expect tab.texts(css(".ruling h2")) == [qualified]
  expect warning(tab) == ["The house sticks out 9.00 m past the right fence.", counted]
  expect tab.texts(css(".passes p")).has("Roofs cover 47.00 m², and 35% of the lot is 52.50 m².")
  answer(tab, "Lot width", "16")
  expect saved_plan(tab) == plan_a and warning(tab) == []
  expect tab.texts(css(".ruling h2, .failures strong"))
    == ["This needs a permit", "6.00 m² too much"]
}

test "walls on a boundary get no warning, and nor does an overhang past it" {
  var site = copy plan_a.site
  site.buildings[0].overhang = each(0, 40)
  tab = open_with(site, plan_a.shed)
  answer(tab, "Lot width", "15")
  expect warning(tab) == [] and tab.count(css(".sticks-out, .off-lot")) == 0
}

test "the warning gives each boundary that's crossed and the exact amount, whatever the verdict" {
  tab = open_plan(plan_a)
  answer(tab, "Lot width", "14.99")
  expect warning(tab) == ["The house sticks out 0.01 m past the right fence.", counted]
  answer(tab, "Lot width", "14")
  expect warning(tab) == ["The house sticks out 1.00 m past the right fence.", counted]
  expect tab.texts(css(".ruling h2, .failures strong"))
    == ["This needs a permit", "12.50 m² too much"]
  answer(tab, "Lot depth", "16.50")
  expect warning(tab)
    == ["The house sticks out 1.00 m past the right fence and 0.50 m past the rear fence.", counted]
  expect drawn(tab, ".sticks-out .counted", lot_width: 1400) == (600, 600, 800, 1050)
  expect tab.count(css(".legend .off-lot")) == 1
}

test "the warning stays while the house sticks out, and goes when it's measured onto the lot" {
  tab = open_plan(plan_a)
  answer(tab, "Lot width", "14")
  tab.click("Buildings")
  tab.click("Measure House")
  answer(tab, "Depth", "10")
  expect warning(tab) == ["The house sticks out 1.00 m past the right fence.", counted]
  answer(tab, "From the left fence", "5")
  expect warning(tab) == []
}
