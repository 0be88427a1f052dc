import test_tabs { BrowserTab, css, open_tab }
import ./editing { with_roof, with_value }
import ./examples { Example }
import ./geometry { Side }
import ./helpers { measures_of, patch, plan_a }
import ./measures { value_of }
import ./page_helpers { headlines, open_plan, open_with, store_plan }
import ./plan { Needs, Roof, Shape }

with test_tabs

test "the paper has the patio, how far the shed is onto it, and the ways off it" {
  (start, patio) = (Example.empty.plan(), patch(:patio, 450, 1900, 300, 400))
  tab = open_with(start.site, start.shed, needs: Needs { patches: [patio] })
  expect not tab.is_visible(css(".measurements"))
  tab.set_printing(true)
  expect tab.texts(css(".measurements :is(h2, li)")) == [
    "Your shed, as you entered it",
    "Walls: 3.00 × 2.50 m, 2.00 m from the left fence and 20.00 m from the front street.",
    "Roof: a gable whose ridge runs front to rear, with eaves at 2.10 m, a ridge at 2.90 m and an overhang of 0.20 m.",
    "Your needs",
    "Patio to stay off: 3.00 × 4.00 m, 4.50 m from the left fence and 19.00 m from the front street.",
  ]
  expect tab.texts(css(".patch-edge, .ruling h2, .unmet li"))
    == ["Patio", "No permit needed", "The shed is 0.50 m onto the patio."]
  expect tab.texts(css(".passes p")).any(it => it.starts_with("Roofs cover 9.86 m²,"))
  offered = headlines(tab)
  expect offered.has("Move it 0.50 m to the left") and offered.has("Trim it to 2.50 × 2.50 m")
}

test "the paper lists each need and each building, and says if nothing will do" {
  var site = copy plan_a.site
  site.buildings[1].overhang = 15
  tab = open_with(site, plan_a.shed, needs: Needs { breadth: 400, eaves: 230, peak: 500 })
  tab.set_printing(true)
  expect tab.texts(css(".measurements li")) == [
    "Walls: 4.00 × 3.00 m, 1.00 m from the left fence and 20.50 m from the front street.",
    "Roof: flat at 2.40 m, with no overhang.",
    "Least size: 1.50 × 4.00 m, either way round.",
    "Least height of the roof: 2.30 m.",
    "Least height of a ridge or high edge: 5.00 m, which a flat roof ignores.",
    "House: 9.00 × 11.00 m, 6.00 m from the left fence and 6.00 m from the front street, with no overhang.",
    "Garage: 5.00 × 7.00 m, 0.50 m from the left fence and 6.00 m from the front street, with an overhang of 0.15 m.",
  ]
  expect tab.has_text(css(".no-way"), "There's a way if you give up the least size.")
}

test "the paper lists each example's shed as she entered it" {
  (example, walls, roof) = each(
    (
      Example.narrow,
      "Walls: 3.00 × 3.00 m, 2.00 m from the left fence and 21.90 m from the front street.",
      "Roof: a lean-to that's high at the rear, with edges at 2.20 m and 3.00 m and an overhang of 0.20 m.",
    ),
    (
      Example.corner,
      "Walls: 4.00 × 3.00 m, 9.90 m from the left fence and 20.80 m from the front street.",
      "Roof: a gable whose ridge runs side to side, with eaves at 2.30 m, a ridge at 3.60 m and an overhang of 0.25 m.",
    ),
    (
      Example.crowded,
      "Walls: 3.50 × 2.70 m, 7.40 m from the left fence and 17.00 m from the front street.",
      "Roof: flat at 2.50 m, with an overhang of 0.30 m.",
    ),
  )

  tab = open_plan(example.plan())
  tab.set_printing(true)
  expect tab.texts(css(".measurements section:first-child :is(h2, li)"))
    == ["Your shed, as you entered it", walls, roof]
}

fn printed(tab: BrowserTab, current: Plan) -> Text {
  store_plan(tab, current)
  tab.texts(css(".lot-size, .measurements li")).join(" ")
}

test "every measurement that she enters is on the paper, whatever the roof, and so is its direction" {
  set_time_limit(120s)
  var start = copy examples.corner_lot
  start.needs = Needs {
    length: 200,
    breadth: 170,
    eaves: 190,
    peak: 210,
    patches: [patch(:tree, 110, 120, 130, 140)],
  }

  // The paper gives a place from the left and the front.
  listed = measures_of(start).filter(it => it is not :distance(_, :right | :rear))
  tab = open_tab("/")
  tab.set_printing(true)
  var papers = Set<Text>()
  for shape in Shape.all {
    for facing in Side.all {
      start = with_roof(start, Roof { ..start.shed.roof, shape, facing })
      papers.add(printed(tab, start))
    }

    // Each measurement in turn is the only one that ends in 7 cm.
    for measure in listed {
      length = value_of(start, measure) / 10 * 10 + 7
      is_listed = printed(tab, with_value(start, measure, length))
        .contains("{length / 100}.{(length % 100).zero_pad(2)}")
      expect is_listed == ((shape, measure) != (:flat, :peak))
    }
  }

  // A flat roof faces no way, a gable two and a lean-to four.
  expect papers.size == 1 + 2 + 4
}
