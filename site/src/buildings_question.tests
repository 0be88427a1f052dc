import test_tabs { BrowserTab, css, open_tab, role }
import ./helpers { open_site, plan_a, shed_at }
import ./page_helpers { answer, drawn, open_plan, open_with, saved_plan, unbroken }

with test_tabs

fn add_building(tab: BrowserTab, kind: Str) {
  tab.click("Add a building")
  tab.click(role(:menuitem, kind))
}

test "a building is added clear of the shed, measured, and removed again" {
  tab = open_with(open_site, shed_at(100, 600))
  tab.click("Buildings")
  expect tab.is_visible("Nothing is built here yet.")
  add_building(tab, "Garage")
  expect drawn(tab, ".building .walls") == (600, 600, 320, 560)
  for (label, text) in [
    ("Width", "4"),
    ("Depth", "6"),
    ("From the left fence", "12"),
    ("From the front street", "7"),
    ("Roof overhang", "0.5"),
  ] {
    tab.type(label, text)
  }

  expect drawn(tab, ".building .roof") == (1150, 650, 500, 700)
  expect tab.is_visible(unbroken("35.00 m² of the lot is covered already."))
  tab.click("Remove Garage")
  expect tab.is_visible("Nothing is built here yet.") and tab.count(css(".building")) == 0
}

test "removing one building leaves the other's measurements alone" {
  tab = open_tab("/")
  tab.click("Buildings")
  expect tab.is_visible(unbroken("99.84 m² of the lot is covered already."))
  tab.click("Measure Garage")
  tab.type("Depth", "5")
  tab.click("Remove House")
  expect tab.texts(css(".piece-list strong, .piece-list small")) == ["Garage", "3.20 × 5.00 m"]
}

test "buildings of one kind are numbered, and the list stops at eight" {
  tab = open_with(open_site, shed_at(100, 600))
  tab.click("Buildings")
  for kind in ["Porch", "House", "Porch"] { add_building(tab, kind) }
  expect tab.texts(css(".piece-list strong")) == ["Porch 1", "House", "Porch 2"]
  for _ in 0..5 { add_building(tab, "House") }
  expect tab.is_visible("The guide has room for 8 buildings.")
    and not tab.is_visible("Add a building")
}

test "a house that's wider than the lot is pointed out, and counts only inside it" {
  tab = open_tab("/")
  tab.type("Lot width", "7")
  tab.click("Buildings")
  tab.click("Remove Garage")
  expect tab.is_visible("This doesn't fit on the lot. Only the part inside counts.")

  // The roof is 9.30 m deep, and starts 4.10 m from the left fence.
  expect tab.is_visible(unbroken("26.97 m² of the lot is covered already."))
}

// Plan A on a lot that's 14 m wide, where the house is 1 m past the right fence.
fn open_a_house_that_sticks_out() -> BrowserTab {
  tab = open_plan(plan_a)
  answer(tab, "Lot width", "14")
  tab.click("Buildings")
  tab.click("Measure House")
  tab
}

test "typing the depth of a house that sticks out doesn't move it sideways" {
  tab = open_a_house_that_sticks_out()
  answer(tab, "Depth", "10")
  expect tab.value("From the left fence") == "6.00"
  expect drawn(tab, "#building-0 .walls", lot_width: 1400) == (600, 600, 900, 1000)
}

test "a house that sticks out shows its true measurements, and going over them changes nothing" {
  tab = open_a_house_that_sticks_out()
  before = saved_plan(tab)
  for (label, shown) in [
    ("Width", "9.00"),
    ("Depth", "11.00"),
    ("From the left fence", "6.00"),
    ("From the front street", "6.00"),
    ("Roof overhang", "0.00"),
  ] {
    expect tab.value(label) == shown
    tab.press_in(label, "tab")
    expect saved_plan(tab) == before
    answer(tab, label, shown)
    expect saved_plan(tab) == before and not tab.has_text(css(".toasts"), label)
  }
}

test "an arrow key or a drag brings a house that sticks out back onto the lot" {
  tab = open_a_house_that_sticks_out()
  if each(true, false) {
    tab.press_in("House on the plan", "up")
  } else {
    tab.drag("House on the plan", "Garage on the plan")
  }

  expect saved_plan(tab).site.buildings[0].walls().right <= 1400
}

test "a house that's wider than the lot is told the one distance that it can be given" {
  tab = open_plan(plan_a)
  answer(tab, "Lot width", "6")
  tab.click("Buildings")
  tab.click("Measure House")
  answer(tab, "From the left fence", "2")
  expect tab.is_visible(
    unbroken("“From the left fence” only has room to be 0.00 m. It's still 6.00 m.")
  )
}
