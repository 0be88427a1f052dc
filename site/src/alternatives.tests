import test_tabs { BrowserTab, css, open_tab }
import ./helpers { drawn, house, open_site, open_with, shed_at, unbroken }
import ./plan { Lot, Roof, Shed, Site }

with test_tabs

fn offers(tab: BrowserTab) -> List<Text> { tab.texts(css(".alternatives li :is(h3, p)")) }

test "the first example can be moved or trimmed" {
  // Its ridge has to be 3 m from each boundary.
  expect offers(open_tab("/")) == [
    "Move it 1.15 m to the left and 0.30 m to the front",
    "Keep its size and height, and stand it 3.25 m from the right street and 1.50 m from the rear fence.",
    "Trim it to 2.85 × 2.40 m",
    "Take 1.15 m off the right and 0.60 m off the rear. That leaves 6.84 m² of floor.",
  ]
}

test "using any suggestion leaves nothing to apply for" {
  index = each(0..5)
  roof = Roof { shape: :flat, eaves: 278, peak: 278, overhang: 30 }
  tab = open_with(open_site, shed_at(100, 2000, roof))
  headlines = tab.texts(css(".alternatives h3"))
  expect headlines == [
    "Lower the roof to 2.68 m",
    "Move it 0.25 m to the right",
    "Trim it to 3.75 × 3.00 m",
    "Cut the overhang to 0.05 m",
    "Turn it a quarter clockwise",
  ]

  tab.click(unbroken("Use this: {headlines[index]}"))
  expect tab.is_visible("No permit needed") and tab.is_focused(css("#verdict"))
  expect offers(tab) == [] and tab.count(css(".outline")) == 0
}

test "the first suggestion is outlined on the plan, until another is pointed at" {
  tab = open_with(open_site, shed_at(70, 2000))
  expect drawn(tab, ".outline") == (100, 2000, 400, 300)
  tab.hover(css("h3", text: unbroken("Trim it to 3.70 × 3.00 m")))
  expect drawn(tab, ".outline") == (100, 2000, 370, 300)
  tab.focus(unbroken("Use this: Move it 0.30 m to the right"))
  expect drawn(tab, ".outline") == (100, 2000, 400, 300)
}

test "the suggestions are for the number that's being typed, and not the one before" {
  tab = open_with(open_site, shed_at(70, 2000))
  tab.click("Shed")
  tab.type("From the front street", "15")
  expect offers(tab)[0] == "Move it 0.30 m to the right"
  expect drawn(tab, ".outline") == (100, 1500, 400, 300)
}

test "when no one change is enough, several are spelled out" {
  // 11.1 m² is left, the roof is over the cap, and the walls are inside the rear setback. On that
  // setback the ridge is 2.5 m from the fence, where the limit is 3.4 m.
  site = Site { ..open_site, buildings: [house(100, 600, 1800, 1105)] }
  tab = open_with(site, shed_at(600, 2650, Roof {
    shape: :gable,
    facing: :left,
    eaves: 240,
    peak: 420,
  }))

  expect offers(tab) == [
    "Change a few things together",
    "Make it 3.70 × 3.00 m, lower the ridge to 3.40 m, and stand it 6.15 m from the left fence and 1.00 m from the rear fence.",
  ]
}

test "a far move and a trim both reach the page, on a lot with eight buildings" {
  // The two long ones leave a strip of 3.8 m, and the other six stand along the front.
  porches = List.filled_by(6, index => house(300 * index, 0, 100, 100))
  buildings = porches + [house(0, 200, 440, 2340), house(940, 200, 50, 2340)]
  site = Site { lot: Lot { width: 1500, depth: 4000 }, buildings }
  expect offers(open_with(site, Shed { ..shed_at(500, 600), depth: 400 })) == [
    "Trim it to 3.80 × 4.00 m",
    "Take 0.20 m off the right. That leaves 15.20 m² of floor.",
    "Move it 20.00 m to the rear",
    "Keep its size and height, and stand it 5.00 m from the left fence and 10.00 m from the rear fence.",
  ]
}

test "a lot that's full says so" {
  tab = open_with(Site { ..open_site, buildings: [house(0, 0, 2000, 1100)] }, shed_at(700, 2000))
  expect tab.has_text(css(".no-way"), unbroken("Even a low shed of 1.50 × 1.50 m breaks a rule"))
  expect offers(tab) == []
}
