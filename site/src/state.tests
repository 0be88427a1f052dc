import test_tabs { css }
import ./helpers { answer, open_with, plan_a, saved_plan }
import ./plan { Lot }

with test_tabs

// On a lot that's 6 m wide, this shed is nearer to the right fence than to the left one.
const near_the_left = Plan { ..plan_a, shed: plan_a.shed.at(150, 2050) }

test "slips in the lot's size that are corrected leave the shed by its own fences" {
  tab = open_with(near_the_left.site, near_the_left.shed)
  answer(tab, "Lot width", "6")
  answer(tab, "Lot depth", "15")
  answer(tab, "Lot width", "16")
  answer(tab, "Lot depth", "25")
  expect saved_plan(tab) == near_the_left
  expect tab.texts(css(".distance")) == ["1.50 m", "1.50 m"]
  tab.click("Undo")
  expect saved_plan(tab).site.lot == Lot { width: 1600, depth: 1500 }
}
