import test_tabs { BrowserTab, css, open_tab }
import ./helpers { open_site, shed_at }
import ./page_helpers { open_with }
import ./plan { Lot, Roof, Site }

with test_tabs

// The corners of a shape in one of the views, in centimetres.
fn corners(tab: BrowserTab, from: Side, shape: Str) -> Text {
  listed = tab.attribute(css("[data-from={from.name}] svg > g > {shape}"), "points") else ""
  listed.replace(".0,", ",").replace(".0 ", " ").strip_suffix(".0") else listed
}

test "the first example shows a slope from the front and a gable from the side" {
  tab = open_tab("/")
  expect corners(tab, :left, ".limit") == "0,240 400,400 1200,400 1600,240"
  expect corners(tab, :left, ".skyline") == "965,360 1415,360"
  expect corners(tab, :left, ".boards") == "990,0 990,360 1390,360 1390,0"
  expect corners(tab, :front, ".limit") == "0,240 400,400 2100,400 2500,240"
  expect corners(tab, :front, ".skyline") == "2055,230 2230,360 2405,230"
  expect tab.count(css("[data-from=left] svg > g > .slope")) == 1
  expect tab.count(css("[data-from=front] .slope")) == 0
  expect tab.texts(css(".boundary-name")) == ["right street", "rear fence"]
  expect tab.texts(css(".peak-height")) == ["3.60 m", "3.60 m"]
}

test "the suggestion is outlined there too" {
  expect corners(open_tab("/"), :left, ".outline")
    == "875,0 875,360 850,360 1300,360 1275,360 1275,0"
}

test "a lean-to's walls meet its slope, and a narrow lot's limit never reaches the cap" {
  roof = Roof { shape: :lean_to, facing: :left, eaves: 200, peak: 300, overhang: 50 }
  tab = open_with(Site { lot: Lot { ..open_site.lot, width: 600 } }, shed_at(100, 1500, roof))
  expect corners(tab, :left, ".skyline") == "50,300 550,200"
  expect corners(tab, :left, ".boards") == "100,0 100,290 500,210 500,0"
  expect corners(tab, :left, ".limit") == "0,240 300,360 300,360 600,240"
}

test "any shed has an outline from both sides" (shed: Shed) {
  for from in [Side.left, :front] {
    expect body(shed, from).all(((_, up)) => 0.0 <= up <= F64(shed.roof.height(:peak)) + 0.001)
  }
}

test "what's marked as too high is whatever is over the limit" {
  expect corners(open_tab("/"), :left, "clipPath polygon")
    == "-1000,1000 -1000,240 0,240 400,400 1200,400 1600,240 2600,240 2600,1000"
}

test "the whole roof is always in view" (current: Plan) {
  for from in [Side.left, :front] {
    camera = Camera.facing(current, from)
    for (at, height) in skyline(current.shed, from) {
      corner = camera.point(at, height)
      expect 0.0 <= corner.x <= canvas_width and corner.y >= 0.0
    }
  }
}

test "the nearer fence is drawn to scale, beside the shed" {
  tab = open_with(open_site, shed_at(1450, 1500))
  (fence, walls) = (
    tab.bounding_box(css("[data-from=left] .fence")),
    tab.bounding_box(css("[data-from=left] svg > g > .boards")),
  )
  gap = fence.x + fence.width / 2.0 - walls.x - walls.width
  expect (gap / walls.width * 400.0).round() == 150.0
}
