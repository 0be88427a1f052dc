import test_tabs { BrowserTab, css, open_tab, role, wait }
import ./examples
import ./helpers { house, open_site, patch, shed_at }
import ./page_helpers { add_patch, open_with, saved_plan, store_plan }
import ./pieces { pieces }
import ./plan { Lot, Needs, Plan, Shed, Site }

with test_tabs

fn open_rows(tab: BrowserTab) -> List<Text> { tab.texts(css(".piece-list .open strong")) }

test "each list keeps its own row open, whatever is opened or removed in the other" {
  corner = examples.corner_lot
  tree = patch(:tree, 100, 100, 200, 200)
  tab = open_with(corner.site, corner.shed, needs: Needs { patches: [tree] })
  for target in ["Buildings", "Measure Garage", "Needs", "Measure Tree", "Buildings"] {
    tab.click(target)
  }

  expect open_rows(tab) == ["Garage"] and tab.value("Width") == "3.20"
  tab.click("Needs")
  expect open_rows(tab) == ["Tree"] and tab.value("Width") == "2.00"
  for target in ["Remove Tree", "Buildings"] { tab.click(target) }
  expect saved_plan(tab) == corner
  expect open_rows(tab) == ["Garage"] and tab.value("Width") == "3.20"
}

test "with no free place, a new house or patio goes in the front left corner, and fits the lot" {
  tab = open_with(
    Site { lot: Lot { width: 500, depth: 500 } },
    Shed { ..shed_at(100, 100), width: 300 },
  )
  for target in ["Buildings", "Add a building", role(:menuitem, "House")] { tab.click(target) }
  expect saved_plan(tab).site.buildings == [house(0, 0, 500, 500, overhang: 40)]
  expect tab.count(css(".warning, .overflow, .sticks-out")) == 0
  add_patch(tab, "Patio", [])
  expect saved_plan(tab).needs.patches == [patch(:patio, 0, 0, 300, 400)]
}

test "a double click on Remove takes one building, and two clicks a second apart take two" {
  tab = open_tab("/")
  tab.click("Buildings")
  tab.double_click("Remove House")
  expect tab.texts(css(".piece-list strong")) == ["Garage"]
  tab.click("Undo")
  expect tab.texts(css(".piece-list strong")) == ["House", "Garage"] and tab.is_disabled("Undo")
  for name in ["House", "Garage"] {
    wait(1s)
    tab.click("Remove {name}")
  }

  expect tab.is_visible("Nothing is built here yet.")
}

test "a double click on the first of three patches' Remove leaves two" {
  tab = open_tab("/")
  for kind in ["Tree", "Patio", "Drain"] { add_patch(tab, kind, []) }
  tab.double_click("Remove Tree")
  expect tab.texts(css(".piece-list strong")) == ["Patio", "Drain"]
}

// The first two of each list are alike, so nothing about a row tells it from the next.
const start = Plan {
  site: Site {
    ..open_site,
    buildings: [house(100, 700, 400, 400), house(100, 700, 400, 400), house(900, 700, 300, 300)],
  },
  shed: shed_at(700, 2000),
  needs: Needs {
    patches: [
      patch(:tree, 100, 100, 200, 200), patch(:tree, 100, 100, 200, 200),
      patch(:tree, 900, 100, 100, 100),
    ],
  },
}

type Press = click | double_click | double_tap

// What's saved, what's shown and what has the focus, after a press on one row's Remove.
fn after_press(
  tab: BrowserTab,
  step: Str,
  open: Str?,
  target: Str,
  press: Press,
) -> (Plan, Text, List<Text>) {
  store_plan(tab, start)
  tab.reload()
  tab.click(step)
  if open is some(name) { tab.click("Measure {name}") }
  wait(1s)
  box = tab.bounding_box(target)
  match press {
    :click => tab.click(target)
    :double_click => tab.double_click(target)
    :double_tap => {
      page = tab.bounding_box(css(".page"))
      for _ in 0..2 {
        tab.finger_down(
          css(".page"),
          box.x - page.x + box.width / 2.0,
          box.y - page.y + box.height / 2.0,
        )
        tab.finger_up()
      }
    }
  }

  wait(1s)
  (saved_plan(tab), tab.screen(), tab.texts(css(":focus")))
}

test "whatever moves under the pointer, a double click or tap on Remove does what one click does" {
  set_time_limit(120s)
  (step, kind) = each(("Buildings", "House"), ("Needs", "Tree"))
  tab = open_tab("/")
  tab.resize(1440, 1200)
  for open in [none, some("{kind} 1")] {
    for row in 1..=3 {
      target = "Remove {kind} {row}"
      once = after_press(tab, step, open, target, :click)
      expect pieces(once.0).size == pieces(start).size - 1
      for press in [Press.double_click, :double_tap] {
        twice = after_press(tab, step, open, target, press)
        expect twice.0 == once.0
        expect twice.1 == once.1

        // These taps aren't counted as one run, so the second may move the focus.
        if press == :double_click { expect twice.2 == once.2 }
      }
    }
  }
}
