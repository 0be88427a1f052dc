// Dragging with the mouse.
import test_tabs { open_tab }
import ./examples
import ./helpers { patch }
import ./page_helpers { open_with, saved_plan }
import ./plan { Needs }
import ./pointer_helpers { first_place, point, shed_walls, start_drag }

with test_tabs

test "the verdict follows the shed as it's dragged, and the drop is saved" {
  tab = open_tab("/")
  start_drag(tab, (12.0, 22.0), (8.0, 19.0))
  expect tab.is_visible("No permit needed")
  tab.pointer_up()
  point(tab, 3.0, 3.0)
  expect tab.value("From the left fence") == "5.90"
  tab.reload()
  expect shed_walls(tab) == (590, 1780, 400, 300)
}

test "Escape drops a drag, and a click moves nothing" {
  tab = open_tab("/")
  start_drag(tab, (12.0, 22.0), (8.0, 19.0))
  tab.press("escape")
  point(tab, 7.0, 19.0)
  tab.pointer_up()
  tab.click("Shed on the plan")
  expect shed_walls(tab) == first_place
}

test "a corner resizes the shed, or the building that was last clicked" {
  tab = open_tab("/")
  start_drag(tab, (9.65, 20.55), (8.65, 21.05))
  tab.pointer_up()
  expect shed_walls(tab) == (890, 2130, 500, 250)
  tab.click("House on the plan")
  start_drag(tab, (12.9, 15.4), (11.9, 16.4))
  tab.pointer_up()
  expect tab.value("Width") == "7.00" and tab.value("Depth") == "9.50"
}

test "a patch is dragged, stretched and nudged, even one that lies in a larger one" {
  (drain, bed) = (patch(:drain, 300, 1800, 200, 200), patch(:flower_bed, 0, 0, 1600, 2500))
  start = examples.corner_lot
  tab = open_with(start.site, start.shed, needs: Needs { patches: [drain, bed] })
  start_drag(tab, (4.0, 19.0), (5.0, 21.0))
  tab.pointer_up()
  expect tab.value("From the left fence") == "4.00" and tab.is_focused("Drain on the plan")
  start_drag(tab, (6.0, 22.0), (7.0, 22.5))
  tab.pointer_up()
  tab.press("left")
  expect saved_plan(tab).needs.patches == [patch(:drain, 390, 2000, 300, 250), bed]
  start_drag(tab, (12.0, 22.0), (8.0, 19.0))
  tab.pointer_up()
  expect shed_walls(tab) == (590, 1780, 400, 300)
}

test "an answer that's still being typed survives a drag" {
  tab = open_tab("/")
  tab.click("Shed")
  tab.type("Shed depth", "3.5")
  start_drag(tab, (12.0, 22.0), (8.0, 22.0))
  tab.pointer_up()
  expect shed_walls(tab) == (590, 2030, 400, 350)
}
