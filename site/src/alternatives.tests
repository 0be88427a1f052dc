import test_tabs { BrowserTab, css, open_tab }
import ./examples { Example }
import ./helpers { house, open_site, shed_at, slim_plan }
import ./page_helpers {
  add_patch, answer, choose_example, copied_link, drawn, headlines, misses, open_example, open_with,
  saved_plan, unbroken,
}
import ./plan { Lot, Needs, Roof, Shed, Site }

with test_tabs

fn offers(tab: BrowserTab) -> List<Text> { tab.texts(css(".alternatives li :is(h3, p)")) }

test "the first example can be moved or trimmed" {
  // Its ridge has to be 3 m from each boundary.
  expect offers(open_tab("/")) == [
    "Move it 1.15 m to the left and 0.30 m to the front",
    "Keep its size and height, and stand it 3.25 m from the right street and 1.50 m from the rear fence.",
    "Trim it to 2.85 × 2.40 m",
    "Take 1.15 m off the right and 0.60 m off the rear. That leaves 6.84 m² of floor.",
  ]
}

test "using any suggestion leaves nothing to apply for" {
  index = each(0..5)
  roof = Roof { shape: :flat, eaves: 278, peak: 278, overhang: 30 }
  tab = open_with(open_site, shed_at(100, 2000, roof))
  five = headlines(tab)
  expect five == [
    "Lower the roof to 2.68 m",
    "Move it 0.25 m to the right",
    "Trim it to 3.75 × 3.00 m",
    "Cut the overhang to 0.05 m",
    "Turn it a quarter clockwise",
  ]

  tab.click(unbroken("Use this: {five[index]}"))
  expect tab.is_visible("No permit needed") and tab.is_focused(css("#verdict"))
  expect offers(tab) == [] and tab.count(css(".outline")) == 0
}

test "the first suggestion is outlined on the plan, until another is pointed at" {
  tab = open_with(open_site, shed_at(70, 2000))
  expect drawn(tab, ".outline") == (100, 2000, 400, 300)
  tab.hover(css("h3", text: unbroken("Trim it to 3.70 × 3.00 m")))
  expect drawn(tab, ".outline") == (100, 2000, 370, 300)
  tab.focus(unbroken("Use this: Move it 0.30 m to the right"))
  expect drawn(tab, ".outline") == (100, 2000, 400, 300)
}

test "the suggestions are for the number that's being typed, and not the one before" {
  tab = open_with(open_site, shed_at(70, 2000))
  tab.click("Shed")
  tab.type("From the front street", "15")
  expect offers(tab)[0] == "Move it 0.30 m to the right"
  expect drawn(tab, ".outline") == (100, 1500, 400, 300)
}

test "when no one change is enough, several are spelled out" {
  // 11.1 m² is left, the roof is over the cap, and the walls are inside the rear setback. On that
  // setback the ridge is 2.5 m from the fence, where the limit is 3.4 m.
  site = Site { ..open_site, buildings: [house(100, 600, 1800, 1105)] }
  tab = open_with(site, shed_at(600, 2650, Roof {
    shape: :gable,
    facing: :left,
    eaves: 240,
    peak: 420,
  }))

  expect offers(tab) == [
    "Change a few things together",
    "Make it 3.70 × 3.00 m, lower the ridge to 3.40 m, and stand it 6.15 m from the left fence and 1.00 m from the rear fence.",
  ]
}

test "a far move and a trim both reach the page, on a lot with eight buildings" {
  // The two long ones leave a strip of 3.8 m, and the other six stand along the front.
  porches = List.filled_by(6, index => house(300 * index, 0, 100, 100))
  buildings = porches + [house(0, 200, 440, 2340), house(940, 200, 50, 2340)]
  site = Site { lot: Lot { width: 1500, depth: 4000 }, buildings }
  expect offers(open_with(site, Shed { ..shed_at(500, 600), depth: 400 })) == [
    "Trim it to 3.80 × 4.00 m",
    "Take 0.20 m off the right. That leaves 15.20 m² of floor.",
    "Move it 20.00 m to the rear",
    "Keep its size and height, and stand it 5.00 m from the left fence and 10.00 m from the rear fence.",
  ]
}

test "a lot that's full says so" {
  tab = open_with(Site { ..open_site, buildings: [house(0, 0, 2000, 1100)] }, shed_at(700, 2000))
  expect tab.has_text(css(".no-way"), unbroken("Even a low shed of 1.50 × 1.50 m breaks a rule"))
  expect offers(tab) == []
}

const box = "Round figures"

const round_note =
  "These are in round figures. Each new size and distance from a boundary is a multiple of 5 cm."

const exact_note = "No round figures were found that will do, so these are exact."

fn narrow_garden(high_edge: Str) -> BrowserTab {
  tab = open_example("A narrow garden")
  tab.click("Roof")
  answer(tab, "Height of the high edge", high_edge)
  tab
}

// The headline that starts with this word, and the sentences under it.
fn offer(tab: BrowserTab, word: Str) -> Text {
  said = offers(tab)
  at = said.find_where(it => it.starts_with(word)) else panic("no suggestion starts with {word}")
  "{said[at]}. {said[at + 1]}"
}

test "round figures lower the narrow garden's high edge to 2.75 m, and Undo leaves the box ticked" {
  tab = open_example("A narrow garden")
  exact = offers(tab)
  expect not tab.is_checked(box) and exact.has("Lower the high edge to 2.76 m")
  tab.click(box)
  expect offers(tab) == exact.map(it => it.replace("2.76", "2.75"))
  expect misses(tab) == ["0.24 m too high"] and saved_plan(tab) == Example.narrow.plan()
  tab.click(unbroken("Use this: Lower the high edge to 2.75 m"))
  tab.click("Roof")
  expect tab.value("Height of the high edge") == "2.75"
  expect tab.texts(css(".passes strong")).has("0.01 m to spare")
  tab.click("Undo")
  expect tab.value("Height of the high edge") == "3.00" and tab.is_checked(box)
  tab.click(box)
  expect offers(tab) == exact
}

test "a move, a trim and an overhang are rounded, on the plan and on the paper too" {
  tab = narrow_garden("2.81")
  expect offer(tab, "Move").ends_with("1.23 m from the rear fence.")
  expect offers(tab).has("Trim it to 3.00 × 2.87 m")
    and offers(tab).has("Cut the overhang to 0.07 m")
  tab.set_printing(true)
  expect tab.texts(css(".rounded")) == []
  tab.set_printing(false)
  tab.click(box)

  // The outline takes in the overhang of 0.20 m.
  for (headline, outline) in [
    ("Move it 0.15 m to the front", (180, 2155, 340, 340)),
    ("Trim it to 3.00 × 2.85 m", (180, 2170, 340, 325)),
  ] {
    tab.hover(css("h3", text: unbroken(headline)))
    expect drawn(tab, ".outline", lot_width: 700) == outline
  }

  for is_paper in [false, true] {
    tab.set_printing(is_paper)
    expect offer(tab, "Move")
      == "Move it 0.15 m to the front. Keep its size and height, and stand it 2.00 m from the left fence and 1.25 m from the rear fence."
    expect offer(tab, "Trim")
      == "Trim it to 3.00 × 2.85 m. Take 0.15 m off the rear. That leaves 8.55 m² of floor."
    expect offers(tab).has("Cut the overhang to 0.05 m")
    expect tab.texts(css(".rounded")) == [round_note]
    expect tab.is_visible(css(".alternatives input")) == not is_paper
    expect tab.is_visible(css(".alternatives label")) == not is_paper
  }
}

test "the distances that a suggestion leaves alone stay as she typed them" {
  tab = narrow_garden("3.01")
  tab.click("Shed")
  answer(tab, "From the left fence", "1.97")
  answer(tab, "From the rear fence", "1.09")
  tab.click(box)
  expect offer(tab, "Move")
    == "Move it 0.66 m to the front. Keep its size and height, and stand it 1.97 m from the left fence and 1.75 m from the rear fence."
  expect offers(tab).has("Trim it to 3.00 × 2.35 m")
  expect offer(tab, "Turn").ends_with("1.97 m from the left fence and 1.09 m from the rear fence.")
  expect misses(tab) == ["0.254 m too high"]
}

test "the corner lot's figures are round already, until its mix has a ridge to round" {
  tab = open_tab("/")
  exact = offers(tab)
  tab.click(box)
  expect offers(tab) == exact
  for (step, label, length) in [
    ("Roof", "Overhang", "0.20"),
    ("Shed", "From the rear fence", "1.30"),
    ("Needs", "Least length", "3.00"),
    ("Needs", "Least breadth", "2.50"),
  ] {
    tab.click(step)
    answer(tab, label, length)
  }

  for ridge in ["3.50", "3.52"] {
    expect offer(tab, "Change")
      == "Change a few things together. Lower the ridge to {ridge} m and stand it 3.00 m from the right street and 1.30 m from the rear fence."
    tab.click(box)
  }
}

test "the ways off a sixth patch are rounded, and how far the shed is onto it isn't" {
  set_time_limit(120s)
  tab = open_example("An empty lot")
  for i in 0..5 { add_patch(tab, "Drain", ["0.5", "0.5", "{2 * i + 1}", "2"]) }
  add_patch(tab, "Patio", ["3", "4", "4.52", "19"])
  tab.click(box)
  expect tab.texts(css(".unmet li")) == ["The shed is 0.48 m onto the patio."]
  expect offer(tab, "Move")
    == "Move it 0.50 m to the left. Keep its size and height, and stand it 1.50 m from the left fence and 2.50 m from the rear fence."
  expect offers(tab).has("Trim it to 2.50 × 2.50 m")
}

test "the box is remembered in this browser, and isn't part of the plan or a link" {
  tab = open_tab("/")
  link = copied_link(tab)
  tab.click(box)
  expect tab.is_disabled("Undo") and copied_link(tab) == link
  tab.reload()
  expect tab.is_checked(box)
  choose_example(tab, "A narrow garden")
  expect tab.is_checked(box)
  expect not open_tab(copied_link(tab), browser: "friend").is_checked(box)
  tab.visit(link)
  expect saved_plan(tab) == Example.corner.plan() and tab.is_checked(box)
}

test "ticking the box in another tab shows here, and costs this one no Undo" {
  tab = narrow_garden("2.81")
  open_tab("/").click(box)
  expect tab.is_checked(box) and offers(tab).has("Trim it to 3.00 × 2.85 m")
  tab.click("Undo")
  expect tab.value("Height of the high edge") == "3.00"
}

test "the box works when nothing can be saved" {
  tab = open_example("A narrow garden")
  tab.set_storage_full(true)
  tab.click(box)
  expect tab.is_checked(box) and offers(tab).has("Lower the high edge to 2.75 m")
}

test "the box changes nothing when nothing will do" {
  tab = open_with(slim_plan.site, slim_plan.shed)
  add_patch(tab, "Tree", ["1", "1", "0", "0"])
  add_patch(tab, "Flower bed", ["5", "26", "0", "0"])
  for is_ticked in [false, true] {
    expect tab.is_checked(box) == is_ticked and offers(tab) == []
    expect tab.texts(css(".no-way, .rounded")) == [
      "Nothing will do it. However this shed is moved, turned or cut down, it misses one of the city's rules or one of your needs. There's a way if you give up the flower bed.",
    ]
    tab.click(box)
  }
}

test "a suggestion that can't be rounded stays exact and says so, on the paper too" {
  tab = open_example("A narrow garden")
  tab.click("Needs")
  answer(tab, "Least height of the high edge", "2.76")
  expect not offers(tab).has(exact_note)
  tab.click(box)
  tab.set_printing(each(false, true))
  expect tab.texts(css(".alternatives li:has(.unrounded) :is(h3, .unrounded)"))
    == ["Lower the high edge to 2.76 m", exact_note]
  expect tab.texts(css(".rounded"))
    == [round_note.replace("cm.", "cm, unless its suggestion says otherwise.")]
}

test "her only way is still offered when it can't be rounded, and isn't called round" {
  // There's 3.03 m between the setbacks.
  site = Site { lot: Lot { width: 503, depth: 2600 } }
  tab = open_with(site, slim_plan.shed, needs: Needs { length: 301, breadth: 301 })
  exact = offers(tab)
  expect exact.size == 2
  tab.click(box)
  expect offers(tab) == exact + [exact_note]
  expect tab.count(css(".no-way, .on-hold, .rounded")) == 0
}

test "a mix that can't be rounded says so too" {
  site = Site { lot: Lot { width: 579, depth: 1501 }, buildings: [house(0, 500, 579, 380)] }
  roof = Roof { shape: :gable, facing: :left, eaves: 299, peak: 372, overhang: 5 }
  shed = Shed { x: 141, y: 881, width: 400, depth: 440, roof }
  tab = open_with(site, shed, needs: Needs { length: 340, peak: 355 })
  tab.click(box)
  expect offers(tab) == [
    "Change a few things together",
    "Turn it a quarter clockwise. Then make it 3.40 × 2.47 m, lower the ridge to 3.55 m and the eaves to 2.87 m, cut the overhang to 0.00 m, and stand it 1.18 m from the right fence and 2.88 m from the rear fence.",
    exact_note,
  ]
  expect tab.count(css(".rounded")) == 0
}

test "a rounded mix stays between a path and a patio, and doesn't go past one to keep its width" {
  tab = open_example("An empty lot")
  tab.click("Shed")
  answer(tab, "From the left fence", "1.16")
  tab.click("Roof")
  answer(tab, "Height of the ridge", "4.20")
  add_patch(tab, "Path", ["1.06", "25", "0", "0"])
  add_patch(tab, "Patio", ["1", "25", "4.06", "0"])
  expect offers(tab) == [
    "Change a few things together",
    "Lower the ridge to 3.32 m and stand it 1.06 m from the left fence and 2.50 m from the rear fence.",
  ]
  tab.click(box)
  expect offers(tab) == [
    "Change a few things together",
    "Make it 2.95 × 2.50 m, lower the ridge to 3.30 m, and stand it 1.10 m from the left fence and 2.50 m from the rear fence.",
  ]
}

test "the box works by keyboard, and fits a phone" {
  tab = open_example("A narrow garden")
  tab.resize(320, 740)
  tab.focus(unbroken("Use this: Lower the high edge to 2.76 m"))
  tab.press("shift+tab")
  expect tab.is_focused(box)
  tab.press("space")
  expect tab.is_focused(box) and offers(tab).has("Lower the high edge to 2.75 m")
  expect not tab.overflows_horizontally(css("html"))
}
