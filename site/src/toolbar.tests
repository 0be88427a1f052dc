import test_tabs { css, open_tab, role }
import ./helpers { garden_plan }
import ./page_helpers {
  answer, choose_example, headlines, link_to, misses, open_plan, saved_plan, unbroken,
}

with test_tabs

test "the crowded lot's shed can tuck under the house's eaves" {
  tab = open_tab("/")
  choose_example(tab, "A crowded lot")

  // The 0.41 m² is 10 cm along the 4.1 m side of the roof, or 12.5 cm along the 3.3 m side.
  expect misses(tab) == ["0.41 m² too much"]
  expect headlines(tab)
    == ["Cut the overhang to 0.27 m", "Trim it to 3.50 × 2.60 m", "Move it 2.80 m to the front"]
  expect tab.has_text(css(".alternatives li"), "Its roof then shares enough ground with another")
}

test "the narrow garden's lean-to can be turned round, and the empty lot passes" {
  tab = open_tab("/")
  choose_example(tab, "A narrow garden")
  expect headlines(tab).has("Turn it to face the other way")
  choose_example(tab, "An empty lot")
  expect tab.is_visible("No permit needed")
}

test "a typed answer, a suggestion and an example are each one step to undo" {
  tab = open_tab("/")
  expect tab.is_disabled("Undo") and tab.is_disabled("Redo")
  tab.type("Lot width", "17.25")
  tab.click(unbroken("Use this: Trim it to 2.85 × 2.40 m"))
  choose_example(tab, "An empty lot")
  tab.click("Open it")
  expect tab.value("Lot width") == "15.00"
  tab.click("Undo")
  expect tab.value("Lot width") == "17.25" and tab.is_visible("No permit needed")
  tab.press("ctrl+z")
  expect tab.value("Lot width") == "17.25" and tab.is_visible("This needs a permit")
  tab.click("Undo")
  expect tab.value("Lot width") == "16.00" and tab.is_disabled("Undo")
  tab.press("ctrl+shift+z")
  expect tab.value("Lot width") == "17.25"
}

test "undoing the building that's open leaves the page whole" {
  tab = open_tab("/")
  tab.click("Buildings")
  tab.click("Add a building")
  tab.click(role(:menuitem, "Porch"))
  tab.click("Undo")
  expect tab.texts(css(".piece-list strong")) == ["House", "Garage"]
  expect tab.count(css(".handle")) == 4
}

test "two tabs share the plan, and neither can undo the other's work" {
  (first, second) = (open_tab("/"), open_tab("/"))
  first.type("Lot width", "18")
  first.press("enter")
  first.type("Lot depth", "40")
  second.type("Lot depth", "30")
  second.press("enter")
  first.press("enter")
  expect [first, second].all(
    it => it.value("Lot width") == "18.00" and it.value("Lot depth") == "30.00"
  )
  expect first.is_disabled("Undo")
}

test "a slip onto an example doesn't cost her own plan, even after a reload" {
  tab = open_tab("/")
  tab.type("Lot width", "30")
  choose_example(tab, "An empty lot")
  tab.reload()
  expect tab.value("Lot width") == "30.00"
}

test "nothing takes the place of her own plan unless she agrees" {
  (own, shared) = (garden_plan(1), garden_plan(2))
  tab = open_plan(own)
  for example in Example.all {
    choose_example(tab, example.label)
    expect saved_plan(tab) == own
    tab.click("Keep mine")
    expect saved_plan(tab) == own
  }

  for other in [shared] + Example.all.map(it => it.plan()) {
    tab.visit(link_to(other))
    expect saved_plan(tab) == own
    tab.click("Keep mine")
    expect saved_plan(tab) == own
  }
}

test "Undo goes back through 1,100 arrow keys to the plan that an example replaced, and beyond" {
  set_time_limit(120s)
  tab = open_tab("/")
  answer(tab, "Lot width", "17")
  for target in ["Start from", "An empty lot", "Open it"] { tab.press_in(target, "enter") }
  for _ in 0..550 {
    for key in ["right", "left"] { tab.press_in("Shed on the plan", key) }
  }

  for _ in 0..1100 { tab.press_in("Undo", "enter") }
  expect saved_plan(tab) == Example.empty.plan()
  for width in [1700, 1600] {
    tab.press_in("Undo", "enter")
    expect saved_plan(tab).site.lot.width == width
  }
}
