import test_tabs { BrowserTab, css, open_tab }
import ./examples { Example }
import ./helpers { house, open_site, shed_at }
import ./page_helpers { answer, drawn, open_plan, open_with, saved_plan, unbroken }
import ./plan { Lot, Roof, Shape, Shed, Site }

with test_tabs

fn names_and_misses(tab: BrowserTab) -> List<Text> {
  tab.texts(css(".failures h3, .failures strong"))
}

test "answering each question in turn gives the verdict for those answers" {
  tab = open_with(open_site, shed_at(700, 1500))
  tab.type("Lot width", "12.5")
  tab.type("Lot depth", "22")
  expect tab.texts(css(".questions .note"))
    == ["That's 275.00 m², of which roofs may cover 96.25 m²."]
  tab.click("Next: Streets")
  expect tab.is_focused(css("#question"))
  tab.click("Street at the left")
  expect tab.texts(css(".streets small"))
    == ["keep back 6.00 m", "keep back 3.00 m", "keep back 1.00 m", "keep back 1.00 m"]
  tab.click("Shed")
  tab.type("Shed width", "3.2")
  tab.type("Shed depth", "2,5")
  tab.type("From the left street", "2.75")
  tab.type("From the rear fence", "1.1")
  expect tab.value("From the right fence") == "6.55"
    and tab.value("From the front street") == "18.40"
  expect tab.texts(css(".questions .note")) == ["That's 8.00 m² of floor."]
  tab.click("Next: Roof")
  tab.click("Lean-to")
  tab.click("Rear")
  tab.type("Height of the high edge", "3")
  tab.type("Overhang", ".2")
  expect tab.texts(css(".questions .note"))
    == ["With its overhang all round, the roof covers 10.44 m²."]
  tab.click("Next: Needs")
  tab.click("See the verdict")
  expected: List<Text> = [
    "Left street",
    "0.25 m too close",
    "Height of the high edge",
    "0.24 m too high",
  ]
  expect names_and_misses(tab) == expected
  expect drawn(tab, ".shed .walls", lot_width: 1250) == (275, 1840, 320, 250)
  tab.reload()
  expect names_and_misses(tab) == expected
}

test "an answer that can't be used is marked, explained and left out" {
  tab = open_tab("/")

  // "15" is a width that's allowed, and is typed on the way to this one.
  tab.type("Lot width", "150")
  expect tab.attribute("Lot width", "aria-invalid") == "true"
  tab.press("tab")
  expect tab.is_visible(
    unbroken("“Lot width” takes 5.00 to 100.00 m, in whole centimetres. It's still 16.00 m.")
  )
  expect tab.value("Lot width") == "16.00"
  expect drawn(tab, ".shed .walls", lot_width: 1600) == (990, 2080, 400, 300)
}

test "in the narrow garden, each field takes a true measurement and refuses one past its range" {
  narrow = Example.narrow.plan()
  tab = open_plan(narrow)
  for (opener, label, taken, refused) in [
    ("Shed", "Shed depth", "8.00", "8.01"),
    ("Shed", "Shed width", "7.00", "7.01"),
    ("House on the plan", "Depth", "12.00", "26.01"),
    ("House on the plan", "Roof overhang", "1.50", "1.51"),
  ] {
    tab.click(opener)
    answer(tab, label, taken)
    expect tab.value(label) == taken and not tab.has_text(css(".toasts"), "“{label}” takes")
    answer(tab, label, refused)
    expect tab.value(label) == taken and tab.has_text(css(".toasts"), "“{label}” takes")
  }
}

test "a value on the way to an answer moves nothing for good" {
  tab = open_with(open_site, shed_at(700, 1500))
  tab.type("Lot width", "5")
  expect drawn(tab, ".shed .walls", lot_width: 500).0 == 100
  tab.type("Lot width", "50")
  tab.press("enter")
  expect drawn(tab, ".shed .walls", lot_width: 5000).0 == 700
}

test "the arrow keys step a measurement as far as its limit, and Escape puts it back" {
  tab = open_tab("/")
  tab.click("Roof")
  tab.press_in("Overhang", "up")
  expect tab.value("Overhang") == "0.35"
  for _ in 0..5 { tab.press("down") }
  expect tab.value("Overhang") == "0.00"
  tab.press("escape")
  expect tab.value("Overhang") == "0.25"
}

test "a quarter turn swaps the width and the depth, and turns the ridge" {
  tab = open_tab("/")
  tab.click("Shed")
  tab.click("Turn it a quarter")
  expect drawn(tab, ".shed .walls", lot_width: 1600) == (1040, 2030, 300, 400)
  tab.click("Roof")
  expect tab.attribute("Front to rear", "aria-pressed") == "true"
}

test "a flat roof isn't asked for a ridge, but the ridge is remembered" {
  tab = open_tab("/")
  tab.click("Roof")
  tab.click("Flat")
  expect tab.count(css(".questions input")) == 2 and names_and_misses(tab).size == 2
  tab.click("Gable")
  expect tab.value("Height of the ridge") == "3.60"
}

test "each button about the roof gives the shape or the direction that it names" {
  tab = open_with(open_site, shed_at(700, 1500))
  tab.click("Roof")
  for (label, shape, facing) in [
    ("Gable", Shape.gable, Side.front),
    ("Side to side", :gable, :left),
    ("Front to rear", :gable, :front),
    ("Lean-to", :lean_to, :front),
    ("Left", :lean_to, :left),
    ("Right", :lean_to, :right),
    ("Rear", :lean_to, :rear),
    ("Front", :lean_to, :front),
    ("Flat", :flat, :front),
  ] {
    tab.click(label)
    roof = saved_plan(tab).shed.roof
    expect (roof.shape, roof.facing) == (shape, facing)
    expect tab.attribute(label, "aria-pressed") == "true"
  }
}

test "the ridge is still remembered after a flat roof has been lowered" {
  tab = open_with(open_site, shed_at(100, 1500, Roof { shape: :gable, eaves: 290, peak: 350 }))
  tab.click("Roof")
  tab.click("Flat")
  tab.click(unbroken("Use this: Lower the roof to 2.80 m"))
  tab.click("Gable")
  expect tab.value("Height of the ridge") == "3.50"
}

test "a distance that a shed wider than the lot can't have is refused, and not passed over" {
  tab = open_with(
    Site { lot: Lot { width: 600, depth: 3000 } },
    Shed { ..shed_at(0, 1500), width: 800 },
  )
  tab.click("Shed")
  tab.type("From the right fence", "0")
  expect tab.attribute("From the right fence", "aria-invalid") == "true"
  tab.press("enter")
  expect tab.is_visible(
    unbroken("“From the right fence” stays at −2.00 m, since there's no room to change it.")
  )
}

test "an answer that can't be used is explained even if she next clicks a building" {
  tab = open_tab("/")
  tab.click("Shed")
  tab.type("Shed width", "9")
  tab.click("House on the plan")
  expect tab.has_text(css(".toasts"), "It's still 4.00")
}

test "an answer that's still being typed is saved when she goes to another app" {
  tab = open_with(open_site, shed_at(700, 1500))
  tab.type("Lot width", "18")
  tab.hide()
  expect saved_plan(tab).site.lot.width == 1800
}

test "a field doesn't go on showing a number that another tab's change has dropped" {
  (first, second) = (open_tab("/"), open_tab("/"))
  first.type("Lot depth", "40")
  second.type("Lot width", "30")
  second.press("enter")
  expect first.texts(css(".lot-size")) == ["30.00 m", "25.00 m"]
  expect first.value("Lot depth") == "25.00"
}

type Exit = key(Text) | click(Text) | hide

const exits: List<Exit> = [
  :key("enter"),
  :key("tab"),
  :click("Roof"),
  :click("Back"),
  :click("Shed depth"),
  :click("Shed on the plan"),
  :click("House on the plan"),
  :click("Copy link"),
  :hide,
]

test "however she leaves a field, her answer is saved or else she's told why not" {
  set_time_limit(120s)
  tab = open_with(Site { ..open_site, buildings: [house(500, 600, 800, 600)] }, shed_at(700, 2000))
  for index, exit in exits {
    for (entry, is_refused) in [("3.{index}", false), ("9.{index}", true)] {
      tab.click("Shed")
      tab.type("Shed width", entry)
      match exit {
        :key(key) => tab.press(key)
        :click(target) => tab.click(target)
        :hide => tab.hide()
      }

      expect saved_plan(tab).shed.width == 300 + 10 * index
      tab.show()
      expect tab.has_text(css(".toasts"), "“Shed width” takes") == is_refused
      tab.reload()
    }
  }
}
