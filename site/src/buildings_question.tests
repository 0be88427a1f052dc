import test_tabs { BrowserTab, css, open_tab, role }
import ./helpers { drawn, open_site, open_with, shed_at, unbroken }

with test_tabs

fn add_building(tab: BrowserTab, kind: Str) {
  tab.click("Add a building")
  tab.click(role(:menuitem, kind))
}

test "a building is added clear of the shed, measured, and removed again" {
  tab = open_with(open_site, shed_at(100, 600))
  tab.click("Buildings")
  expect tab.is_visible("Nothing is built here yet.")
  add_building(tab, "Garage")
  expect drawn(tab, ".building .walls") == (600, 600, 320, 560)
  for (label, text) in [
    ("Width", "4"),
    ("Depth", "6"),
    ("From the left fence", "12"),
    ("From the front street", "7"),
    ("Roof overhang", "0.5"),
  ] {
    tab.type(label, text)
  }

  expect drawn(tab, ".building .roof") == (1150, 650, 500, 700)
  expect tab.is_visible(unbroken("35.00 m² of the lot is covered already."))
  tab.click("Remove Garage")
  expect tab.is_visible("Nothing is built here yet.") and tab.count(css(".building")) == 0
}

test "removing one building leaves the other's measurements alone" {
  tab = open_tab("/")
  tab.click("Buildings")
  expect tab.is_visible(unbroken("99.84 m² of the lot is covered already."))
  tab.click("Measure Garage")
  tab.type("Depth", "5")
  tab.click("Remove House")
  expect tab.texts(css(".building-list strong, .building-list small"))
    == ["Garage", "3.20 × 5.00 m"]
}

test "buildings of one kind are numbered, and the list stops at eight" {
  tab = open_with(open_site, shed_at(100, 600))
  tab.click("Buildings")
  for kind in ["Porch", "House", "Porch"] { add_building(tab, kind) }
  expect tab.texts(css(".building-list strong")) == ["Porch 1", "House", "Porch 2"]
  for _ in 0..5 { add_building(tab, "House") }
  expect tab.is_visible("The guide has room for 8 buildings.")
    and not tab.is_visible("Add a building")
}

test "a house that's wider than the lot is pointed out, and counts only inside it" {
  tab = open_tab("/")
  tab.type("Lot width", "7")
  tab.click("Buildings")
  tab.click("Remove Garage")
  expect tab.is_visible("This doesn't fit on the lot. Only the part inside counts.")

  // The roof is 9.30 m deep, and starts 4.10 m from the left fence.
  expect tab.is_visible(unbroken("26.97 m² of the lot is covered already."))
}
