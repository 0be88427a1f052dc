// Taps, swipes and pinches.
import random
import test_tabs { BrowserTab, becomes_true, css, open_tab, wait }
import ./examples
import ./helpers { house, patch, plan_a, shed_at }
import ./page_helpers { drawn, open_plan, saved_plan, store_plan, unbroken }
import ./pieces { pieces, walls_of }
import ./plan { Building, Needs, Site }
import ./pointer_helpers { first_place, pixel, shed_walls, start_drag }

with test_tabs

// Opens a plan on a touch screen that's 390 px wide.
fn open_phone(start: Plan) -> BrowserTab {
  tab = open_plan(start, has_touch_screen: true)
  tab.resize(390, 800)
  tab
}

// A finger comes down on a pixel of the drawing, goes this many pixels right and down, and lifts.
fn swipe(tab: BrowserTab, from: (F64, F64), right: F64, down: F64) {
  tab.finger_down(css(".plan"), from.0, from.1)
  tab.finger_move(css(".plan"), from.0 + right, from.1 + down)
  tab.finger_up()
}

// The first finger has already gone a long way when the second comes down.
fn pinch(tab: BrowserTab, first: (F64, F64), second: (F64, F64)) {
  tab.finger_down(css(".plan"), first.0, first.1)
  tab.finger_move(css(".plan"), first.0 + 25.0, first.1)
  tab.finger_down(css(".plan"), second.0, second.1, finger: 2)
  tab.finger_move(css(".plan"), second.0 - 25.0, second.1, finger: 2)
  tab.finger_move(css(".plan"), first.0 + 40.0, first.1)
  tab.finger_up(finger: 2)
  tab.finger_up()
}

fn has_scrolled(tab: BrowserTab) -> Bool { tab.bounding_box(css(".page")).y < 0.0 }

fn scroll_to_the_top(tab: BrowserTab) {
  tab.scroll_by(css(".plan"), 0.0, -5000.0)
  expect becomes_true(2s, () => not has_scrolled(tab))
}

fn messages(tab: BrowserTab) -> List<Text> {
  tab.texts(css(".toasts [data-kind]")).map(it => it.replace(" ×", ""))
}

// The pixel at a piece's middle, or just inside its rear right corner. None is the open ground.
fn spot(tab: BrowserTab, piece: Piece?, is_corner: Bool) -> (F64, F64) {
  walls = walls_of(saved_plan(tab), piece else return pixel(tab, 8.0, 12.5))
  if is_corner {
    return pixel(tab, F64(walls.right - 20) / 100.0, F64(walls.rear - 20) / 100.0)
  }

  pixel(tab, F64(walls.left + walls.right) / 200.0, F64(walls.front + walls.rear) / 200.0)
}

fn expect_a_swipe_to_move(tab: BrowserTab, piece: Piece, right: F64) {
  before = walls_of(saved_plan(tab), piece)
  swipe(tab, spot(tab, piece, false), right, 0.0)
  after = walls_of(saved_plan(tab), piece)
  across = after.left - before.left
  expect after == before.shifted(across, 0) and F64(across) * right > 0.0
}

// Each piece has a quarter of the lot to itself, with room to go a little toward the rear.
const roomy_plan = Plan {
  site: Site {
    ..plan_a.site,
    buildings: [
      house(100, 200, 500, 400),
      Building { ..house(1000, 200, 500, 400), kind: :garage },
    ],
  },
  shed: shed_at(100, 1500),
  needs: Needs { patches: [patch(:patio, 1000, 1500, 400, 400)] },
}

// A swipe is 24 px up, or down if the piece has gone up already, so that no two pieces meet.
fn way_to_swipe(current: Plan, piece: Piece?, is_corner: Bool) -> F64 {
  it = piece else return -24.0
  (now, home) = (walls_of(current, it), walls_of(roomy_plan, it))
  has_gone_up = if is_corner { now.depth() > home.depth() } else { now.front > home.front }
  if has_gone_up { 24.0 } else { -24.0 }
}

test "a finger drags the shed that it has picked, and an interrupted touch puts it back" {
  tab = open_plan(examples.corner_lot, has_touch_screen: true)
  tab.tap("Shed on the plan")
  (from, to) = (pixel(tab, 12.0, 22.0), pixel(tab, 8.0, 19.0))
  tab.finger_down(css(".plan"), from.0, from.1)
  tab.finger_move(css(".plan"), to.0, to.1)
  expect shed_walls(tab) == (590, 1780, 400, 300)
  tab.cancel_touch()
  expect shed_walls(tab) == first_place
}

test "a finger drags a house that sticks out back onto the lot, by the part that's inside" {
  var start = copy plan_a
  start.site.buildings[0].x = 800
  tab = open_plan(start, has_touch_screen: true)
  tab.tap("House on the plan")
  (from, to) = (pixel(tab, 12.0, 8.0), pixel(tab, 10.0, 8.0))
  tab.finger_down(css(".plan"), from.0, from.1)
  tab.finger_move(css(".plan"), to.0, to.1)
  tab.finger_up()
  expect saved_plan(tab) == plan_a
}

test "a swipe from the garage, the shed or its corner scrolls the page, and changes nothing" {
  (x, y) = each((3.0, 9.5), (3.0, 22.0), (5.0, 20.5))
  tab = open_phone(plan_a)
  swipe(tab, pixel(tab, x, y), 20.0, -60.0)
  expect saved_plan(tab) == plan_a and tab.is_disabled("Undo")
  expect has_scrolled(tab) and tab.is_visible("How big is your lot?")
}

test "taps that slip, a pinch, and a swipe after a tap on the street all leave the shed alone" {
  tab = open_phone(examples.corner_lot)
  tab.tap(unbroken("Use this: Move it 1.15 m to the left and 0.30 m to the front"))
  moved = Plan { ..examples.corner_lot, shed: examples.corner_lot.shed.at(875, 2050) }
  scroll_to_the_top(tab)
  shed = pixel(tab, 10.75, 22.0)
  for _ in 0..2 {
    swipe(tab, shed, 4.0, 0.0)
    wait(1s)
    expect saved_plan(tab) == moved and tab.is_visible("No permit needed")
  }

  pinch(tab, shed, pixel(tab, 3.0, 3.0))
  expect saved_plan(tab) == moved
  scroll_to_the_top(tab)
  tab.tap(css(".street-name", text: "front street"))
  swipe(tab, shed, -40.0, -30.0)
  expect saved_plan(tab) == moved
  scroll_to_the_top(tab)
  start_drag(tab, (10.75, 22.0), (6.75, 19.0))
  tab.pointer_up()
  expect saved_plan(tab).shed == moved.shed.at(475, 1750)
}

test "a tap opens and marks the garage, a swipe then moves it and says so, and Undo puts it back" {
  tab = open_phone(plan_a)
  expect tab.count(css(".picked")) == 0
  tab.tap("Garage on the plan")
  expect tab.value("Width") == "5.00" and messages(tab).is_empty()
  expect drawn(tab, ".picked .halo", lot_width: 1600) == (50, 600, 500, 700)
  swipe(tab, pixel(tab, 3.0, 9.5), 20.0, -60.0)
  expect drawn(tab, ".picked .halo", lot_width: 1600) == (205, 1070, 500, 700)
  expect saved_plan(tab).site.buildings[1].y == 1070 and not has_scrolled(tab)
  expect messages(tab) == ["The garage has been moved. Undo puts it back."]
  tab.tap("Undo")
  expect saved_plan(tab) == plan_a and tab.is_disabled("Undo") and tab.count(css(".picked")) == 0
}

test "a finger that resizes a building is told so, but not one that changes nothing, nor a mouse" {
  var start = copy plan_a
  start.site.buildings[1] = house(0, 600, 500, 700)
  tab = open_phone(start)
  start_drag(tab, (10.0, 10.0), (10.0, 9.0))
  tab.pointer_up()
  tab.tap("House 2 on the plan")
  swipe(tab, pixel(tab, 2.5, 9.5), -30.0, 0.0)
  expect saved_plan(tab).site.buildings.map(it => (it.x, it.y)) == [(600, 500), (0, 600)]
  expect messages(tab).is_empty()
  swipe(tab, pixel(tab, 0.0, 13.0), 0.0, -30.0)
  expect messages(tab) == ["House 2 has been resized. Undo puts it back."]
}

test "a patio stays picked from swipe to swipe, and neither it nor the shed gets a message" {
  start = Plan { ..plan_a, needs: Needs { patches: [patch(:patio, 1000, 1900, 300, 400)] } }
  tab = open_phone(start)
  tab.tap("Patio on the plan")
  for right in [20.0, -40.0] { expect_a_swipe_to_move(tab, :patch(0), right) }
  tab.tap("Shed on the plan")
  expect_a_swipe_to_move(tab, :shed, 20.0)
  expect messages(tab).is_empty()
  for _ in 0..3 { tab.tap("Undo") }
  expect saved_plan(tab) == start and tab.is_disabled("Undo")
}

test "a finger has only tapped until it has gone 10 px, in any direction" {
  (right, down, is_tap) =
    each((9.0, 0.0, true), (-7.0, 7.0, true), (10.0, 0.0, false), (8.0, -8.0, false))
  tab = open_phone(plan_a)
  from = pixel(tab, 3.0, 9.5)
  from_whole = (from.0.round(), from.1.round())
  swipe(tab, from_whole, right, down)
  expect tab.is_visible(css(".picked")) == is_tap and saved_plan(tab) == plan_a
  tab.tap("Garage on the plan")
  swipe(tab, from_whole, right, down)
  expect (saved_plan(tab) == plan_a) == is_tap
}

test "a piece that takes the picked one's place, by a removal or from another tab, isn't picked" {
  tab = open_phone(plan_a)
  tab.tap("House on the plan")
  if each(true, false) {
    tab.press_in("Remove House", "enter")
  } else {
    var swapped = copy plan_a
    swapped.site.buildings.reverse()
    store_plan(tab, swapped)
  }

  scroll_to_the_top(tab)
  before = saved_plan(tab)
  swipe(tab, pixel(tab, 3.0, 9.5), 20.0, -60.0)
  expect saved_plan(tab) == before and has_scrolled(tab) and tab.count(css(".picked")) == 0
}

test "the hint says to tap first on a touch screen, and only there" {
  expect open_phone(plan_a).texts(css("#plan-hint"))
    == ["Tap a piece first. Then drag it, or a corner to resize it."]
  expect open_tab("/", browser: "desk").texts(css("#plan-hint"))
    == ["Drag anything to move it, or a corner to resize it. Arrow keys work too."]
}

test "whatever her fingers do, only a swipe from the piece that she last tapped changes anything" {
  set_time_limit(120s)
  var rng = random.new(each(0..3)), tapped: Piece? = none
  tab = open_phone(roomy_plan)
  places = pieces(roomy_plan).map(it => some(it)) + [none]
  for _ in 0..24 {
    before = saved_plan(tab)
    piece = if rng.below(2) == 0 and tapped is not none { tapped } else { places[rng.below(5)] }
    is_corner = rng.below(3) == 0
    from = spot(tab, piece, is_corner)
    var changed: Piece? = none

    // With nothing picked she's likelier to tap, or few swipes would take hold.
    match rng.below(if tapped is none { 5 } else { 10 }) {
      0..=1 => {
        swipe(tab, from, F64(rng.below(15) - 7), F64(rng.below(15) - 7))
        tapped = piece
      }
      2 => {
        tab.tap(css("h1"))
        tapped = none
      }
      3 | 5 => {
        // The other finger is on any piece, the ground or the hint, and may be first.
        other = if rng.below(3) == 0 {
          (40.0, 415.0)
        } else {
          spot(tab, places[rng.below(5)], false)
        }

        if rng.below(2) == 0 { pinch(tab, from, other) } else { pinch(tab, other, from) }
      }
      else => {
        down = way_to_swipe(before, piece, is_corner)
        swipe(tab, from, 0.0, down)
        if piece == tapped { changed = piece }
        expect has_scrolled(tab) == (changed is none and down < 0.0)
      }
    }

    wait(1s)
    scroll_to_the_top(tab)
    after = saved_plan(tab)
    if changed is none { expect after == before }
    for it in pieces(before) {
      expect (walls_of(after, it) != walls_of(before, it)) == (changed == some(it))
    }
  }

  expect tab.is_enabled("Undo")
}
