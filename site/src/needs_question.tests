import test_tabs { css, open_tab }
import ./examples { Example }
import ./helpers { no_needs, patch, plan_a }
import ./needs { stands_on }
import ./page_helpers {
  add_patch, answer, copied_link, headlines, open_at, open_plan, saved_plan, unbroken,
}
import ./plan { Needs, Plan }

with test_tabs

const labels: List<Text> = [
  "Least length",
  "Least breadth",
  "Least height of the eaves",
  "Least height of the ridge",
]

test "each need starts blank, is saved as it's typed, and is cleared by emptying its field" {
  tab = open_at(examples.corner_lot, "Needs")
  expect tab.is_visible("Step 6 of 6") and labels.all(it => tab.value(it) == "")
  for i, text in ["1.5", "2,85", "1.8", "3 m"] { answer(tab, labels[i], text) }
  needs = Needs { length: 150, breadth: 285, eaves: 180, peak: 300 }
  expect saved_plan(tab) == Plan { ..examples.corner_lot, needs }
  tab.reload()
  tab.click("Needs")
  expect labels.map(it => tab.value(it)) == ["1.50", "2.85", "1.80", "3.00"]
  answer(tab, "Least breadth", "")
  expect saved_plan(tab).needs == Needs { ..needs, breadth: none }
  tab.click("Undo")
  expect tab.value("Least breadth") == "2.85"
  for label in labels { answer(tab, label, " ") }
  expect saved_plan(tab).needs == no_needs and labels.all(it => tab.value(it) == "")
}

test "a need that's out of range is refused, and no other field may be emptied" {
  tab = open_at(examples.corner_lot, "Needs")
  answer(tab, "Least length", "8.01")
  expect tab.is_visible(
    unbroken("“Least length” takes 1.50 to 8.00 m, in whole centimetres. It's still blank.")
  )
  expect tab.value("Least length") == ""
  tab.click("Lot")
  answer(tab, "Lot width", "")
  expect tab.value("Lot width") == "16.00"
}

test "an arrow key steps a blank need from the least that it could be" {
  tab = open_at(examples.corner_lot, "Needs")
  tab.press_in("Least length", "up")
  expect tab.value("Least length") == "1.60"
  tab.press("escape")
  expect tab.value("Least length") == ""
  tab.press_in("Least height of the eaves", "down")
  tab.press("tab")
  expect tab.value("Least height of the eaves") == "1.80"
  tab.click("Undo")
  expect tab.value("Least height of the eaves") == "" and tab.is_disabled("Undo")
}

test "the least ridge can still be cleared under a flat roof" {
  tab = open_at(examples.corner_lot, "Needs")
  answer(tab, "Least height of the ridge", "5")
  for target in ["Roof", "Flat", "Needs"] { tab.click(target) }
  expect tab.is_visible("A flat roof ignores the second height.")
  expect tab.value("Least height of a ridge or high edge") == "5.00"
  answer(tab, "Least height of a ridge or high edge", "")
  expect saved_plan(tab).needs == no_needs
}

test "the corner lot keeps its trim just while that holds her least size, and its verdict always" {
  move = "Move it 1.15 m to the left and 0.30 m to the front"
  tab = open_at(examples.corner_lot, "Needs")
  for (length, breadth, has_trim) in [
    ("2.4", "2.85", true), ("2.85", "2.4", true), ("3", "2.5", false),
  ] {
    answer(tab, "Least length", length)
    answer(tab, "Least breadth", breadth)
    offered = headlines(tab)
    expect offered.has(move)
    expect offered.filter(it => it.starts_with("Trim")).join("")
      == if has_trim { "Trim it to 2.85 × 2.40 m" } else { "" }
    expect tab.texts(css(".ruling p, .failures strong"))
      == ["It misses 2 of 9 checks.", "0.90 m too close", "0.46 m too high"]
  }
}

test "a tree sends the corner lot's move round it, and outlasts that move, a reload and a link" {
  tab = open_tab("/")
  add_patch(tab, "Tree", ["2", "2", "7", "20"])
  move = "Move it 1.15 m to the left and 3.80 m to the front"
  expect headlines(tab).has(move)
  expect headlines(tab).has("Trim it to 2.85 × 2.40 m")
  tab.click(unbroken("Use this: {move}"))
  expect tab.texts(css(".ruling h2")) == ["No permit needed"]
  tab.reload()
  for it in [tab, open_tab(copied_link(tab), browser: "friend")] {
    expect saved_plan(it).needs == Needs { patches: [patch(:tree, 700, 2000, 200, 200)] }
  }
}

test "patches are added clear of the shed and numbered, the list stops at six, and one can go" {
  tab = open_tab("/")
  for kind in ["Tree", "Patio", "Path", "Drain", "Flower bed", "Tree"] { add_patch(tab, kind, []) }
  expect tab.texts(css(".piece-list strong"))
    == ["Tree 1", "Patio", "Path", "Drain", "Flower bed", "Tree 2"]
  expect tab.is_visible("The guide has room for 6 patches.") and not tab.is_visible("Add a patch")
  six = saved_plan(tab)
  expect not six.needs.patches.any(it => stands_on(it, six.shed))
  tab.click("Remove Tree 1")
  expect saved_plan(tab).needs.patches == six.needs.patches[1..]
  tab.click("Undo")
  expect saved_plan(tab) == six
}

test "a patch stays put on a lot that shrinks, and doesn't qualify the pass by sticking out" {
  start = Plan {
    ..Example.empty.plan(),
    needs: Needs { patches: [patch(:patio, 500, 1900, 300, 400)] },
  }

  tab = open_plan(start)
  answer(tab, "Lot width", "7")
  expect saved_plan(tab).needs == start.needs
  expect tab.texts(css(".ruling h2")) == ["No permit needed"] and tab.count(css(".qualified")) == 0
  answer(tab, "Lot width", "15")
  expect saved_plan(tab) == start
}

test "undoing the patch that's open leaves the page whole" {
  tab = open_tab("/")
  add_patch(tab, "Tree", [])
  tab.click("Undo")
  expect tab.count(css(".piece-list, .patch")) == 0 and tab.count(css(".handle")) == 4
  tab.click("Redo")
  expect tab.value("Width") == "2.00"
}

test "a patio that's made wider stays where it was measured, though it then sticks out" {
  tab = open_plan(plan_a)
  add_patch(tab, "Patio", ["3", "4", "12", "19"])
  answer(tab, "Width", "6")
  expect saved_plan(tab).needs.patches == [patch(:patio, 1200, 1900, 600, 400)]
}
