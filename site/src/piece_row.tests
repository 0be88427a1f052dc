import json
import test_tabs { BrowserTab, css, open_tab, wait }
import ./editing { pieces }
import ./helpers { house, open_site, patch, saved_plan, shed_at }
import ./plan { Needs, Plan, Site }

with test_tabs

// The first two of each list are alike, so nothing about a row tells it from the next.
const start = Plan {
  site: Site {
    ..open_site,
    buildings: [house(100, 700, 400, 400), house(100, 700, 400, 400), house(900, 700, 300, 300)],
  },
  shed: shed_at(700, 2000),
  needs: Needs {
    patches: [
      patch(:tree, 100, 100, 200, 200), patch(:tree, 100, 100, 200, 200),
      patch(:tree, 900, 100, 100, 100),
    ],
  },
}

type Press = click | double_click | double_tap

// What's saved, what's shown and what has the focus, after a press on one row's Remove.
fn after_press(
  tab: BrowserTab,
  step: Str,
  open: Str?,
  target: Str,
  press: Press,
) -> (Plan, Text, List<Text>) {
  tab.store(:local, "plan", json.encode(start))
  tab.reload()
  tab.click(step)
  if open is some(name) { tab.click("Measure {name}") }
  wait(1s)
  box = tab.bounding_box(target)
  match press {
    :click => tab.click(target)
    :double_click => tab.double_click(target)
    :double_tap => {
      page = tab.bounding_box(css(".page"))
      for _ in 0..2 {
        tab.finger_down(
          css(".page"),
          box.x - page.x + box.width / 2.0,
          box.y - page.y + box.height / 2.0,
        )
        tab.finger_up()
      }
    }
  }

  wait(1s)
  (saved_plan(tab), tab.screen(), tab.texts(css(":focus")))
}

test "whatever moves under the pointer, a double click or tap on Remove does what one click does" {
  set_time_limit(120s)
  (step, kind) = each(("Buildings", "House"), ("Needs", "Tree"))
  tab = open_tab("/")
  tab.resize(1440, 1200)
  for open in [none, some("{kind} 1")] {
    for row in 1..=3 {
      target = "Remove {kind} {row}"
      once = after_press(tab, step, open, target, :click)
      expect pieces(once.0).size == pieces(start).size - 1
      for press in [Press.double_click, :double_tap] {
        twice = after_press(tab, step, open, target, press)
        expect twice.0 == once.0
        expect twice.1 == once.1

        // These taps aren't counted as one run, so the second may move the focus.
        if press == :double_click { expect twice.2 == once.2 }
      }
    }
  }
}
