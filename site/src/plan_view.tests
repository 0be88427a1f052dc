import test_tabs { BrowserTab, css }
import ./helpers { house, open_site, patch, shed_at }
import ./page_helpers { drawn, number_in, open_with, unbroken }
import ./plan { Lot, Needs, Roof, Site }

with test_tabs

const corner = Site {
  lot: Lot { ..open_site.lot, has_right_street: true },
  buildings: [house(500, 700, 900, 800, overhang: 50)],
}

test "each roof and its walls are drawn where they stand" {
  roof = Roof { shape: :flat, eaves: 240, peak: 240, overhang: 30 }
  tab = open_with(corner, shed_at(1350, 2500, roof))
  expect drawn(tab, ".boundary") == (0, 0, 2000, 3000)
  expect drawn(tab, ".building .walls") == (500, 700, 900, 800)
  expect drawn(tab, ".building .roof") == (450, 650, 1000, 900)
  expect drawn(tab, ".shed .walls") == (1350, 2500, 400, 300)
  expect drawn(tab, ".shed .roof") == (1320, 2470, 460, 360)
}

test "the streets, the lot's size and the nearest distances are written on it" {
  tab = open_with(corner, shed_at(1350, 2500))
  expect tab.texts(css(".street-name")) == ["front street", "right street"]
  expect tab.texts(css(".shed-name")) == ["Shed 4.00 × 3.00 m"]
  expect tab.texts(css(".lot-size")) == ["20.00 m", "30.00 m"]
  expect tab.texts(css(".distance")) == ["2.50 m", "2.00 m"]
  expect tab.texts(css(".distance.fails")) == ["2.50 m"]
}

test "the open ground allows for the setbacks, and for the height of this roof" {
  // A ridge of 3.6 m has to be 3 m in. That's 1 m for the walls beside it, and 3 m for its ends.
  tab = open_with(corner, shed_at(700, 2000, Roof { shape: :gable, eaves: 240, peak: 360 }))
  expect drawn(tab, "rect.height-band") == (100, 600, 1600, 2300)
  expect drawn(tab, "rect.open-ground") == (100, 600, 1600, 2100)
}

test "a lean-to's high edge is drawn on the side that it faces" {
  roof = Roof { shape: :lean_to, facing: :rear, eaves: 240, peak: 300 }
  tab = open_with(corner, shed_at(700, 2000, roof))
  top = number_in(tab, ".shed .roof", "y")
  for end in ["y1", "y2"] {
    expect (number_in(tab, ".shed .peak", end) - top).abs() < 0.001
  }
}

test "the path round a building is drawn" {
  expect drawn(open_with(corner, shed_at(700, 2000)), ".gap") == (440, 640, 1020, 920)
}

test "each distance is drawn from its own wall to its own boundary" {
  (x, y, sides) = each((1350, 2500, [Side.right, :rear]), (150, 650, [Side.left, :front]))
  tab = open_with(corner, shed_at(x, y))
  for side in sides {
    line = ".distance[data-side={side.name}] > line:first-child"
    axis = if side.is_flank() { "x" } else { "y" }
    expect (number_in(tab, line, "{axis}1") - edge(tab, ".shed .walls", side)).abs() < 0.001
    expect (number_in(tab, line, "{axis}2") - edge(tab, ".boundary", side)).abs() < 0.001
  }
}

test "ticking a street draws a road outside that boundary, and no other" {
  side = each(Side.left, Side.right, Side.rear)
  tab = open_with(open_site, shed_at(700, 2000))
  tab.click("Streets")
  tab.click("Street at the {side.name}")
  expect tab.texts(css(".street-name")) == ["front street", "{side.name} street"]
  kerb = edge(tab, ".road[data-side={side.name}]", side.opposite())
  outward = if side == :right { 30.0 } else { -30.0 }
  expect (kerb - edge(tab, ".boundary", side) - outward).abs() < 0.001
}

test "the lot's size isn't written over a building that sticks out" {
  tab = open_with(Site { ..open_site, buildings: [house(1500, 2500, 900, 900)] }, shed_at(100, 600))
  width = tab.bounding_box(css(".lot-size", text: unbroken("20.00 m")))
  depth = tab.bounding_box(css(".lot-size", text: unbroken("30.00 m")))
  walls = tab.bounding_box(css(".building .roof"))
  expect width.y + width.height < walls.y and walls.x + walls.width < depth.x
}

test "each patch is drawn and named, and is left out of the room for the walls" {
  patches = [patch(:drain, 300, 2000, 50, 50), patch(:patio, 0, 1800, 500, 400)]
  tab = open_with(corner, shed_at(700, 2000), needs: Needs { patches })
  expect drawn(tab, "#patch-0 .ground") == (300, 2000, 50, 50)
  expect drawn(tab, "#patch-1 .ground") == (0, 1800, 500, 400)
  expect tab.texts(css(".patch-edge")) == ["Drain", "Patio"]
  expect drawn(tab, ".open-ground + .no-room") == (300, 2000, 50, 50)
  expect drawn(tab, ".no-room + .no-room") == (100, 1800, 400, 400)
  expect tab.texts(css(".legend li")).last() == some("Your patches")
  expect tab.count(css(".building")) == 1
}

test "a patch's name keeps off the shed's, a roof and another patch's" {
  patches = [
    patch(:tree, 800, 1750, 200, 200), patch(:patio, 0, 0, 1900, 2200),
    patch(:path, 0, 0, 1900, 2200),
  ]
  tab = open_with(corner, shed_at(700, 2000), needs: Needs { patches })
  names = ["Tree", "Patio", "Path"].map(it => css(".patch-edge text", text: it))
  boxes = (names + [css(".shed-name"), css(".building")]).map(it => tab.bounding_box(it))
  for i in 0..3 {
    for other in boxes[i + 1..] {
      expect boxes[i].y + boxes[i].height <= other.y or other.y + other.height <= boxes[i].y
    }
  }
}

// Where one edge of a rectangle is, in the drawing's own units.
fn edge(tab: BrowserTab, selector: Str, side: Side) -> F64 {
  match side {
    :left => number_in(tab, selector, "x")
    :right => number_in(tab, selector, "x") + number_in(tab, selector, "width")
    :rear => number_in(tab, selector, "y")
    :front => number_in(tab, selector, "y") + number_in(tab, selector, "height")
  }
}
