// Pointing at the plan of a lot that's 16 by 25 m, as the corner lot and plan A are.
import test_tabs { BrowserTab, css }
import ./page_helpers { drawn }

// The corner lot's shed, as shed_walls gives it.
pub const first_place = (990, 2080, 400, 300)

pub fn shed_walls(tab: BrowserTab) -> (Int, Int, Int, Int) {
  drawn(tab, ".shed .walls", lot_width: 1600)
}

// The pixel of the drawing that's over a point of the lot, given in metres.
pub fn pixel(tab: BrowserTab, x: F64, y: F64) -> (F64, F64) {
  drawing = tab.bounding_box(css(".plan"))
  lot = tab.bounding_box(css(".plan rect.lot"))
  (lot.x - drawing.x + lot.width * x / 16.0, lot.y - drawing.y + lot.height * (1.0 - y / 25.0))
}

pub fn point(tab: BrowserTab, x: F64, y: F64) {
  (left, top) = pixel(tab, x, y)
  tab.point_at(css(".plan"), left, top)
}

pub fn start_drag(tab: BrowserTab, from: (F64, F64), to: (F64, F64)) {
  point(tab, from.0, from.1)
  tab.pointer_down()
  point(tab, to.0, to.1)
}
