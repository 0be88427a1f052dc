import json
import random
import test_tabs { BrowserTab, css, open_blank_tab, role }
import ./geometry { Side }
import ./plan { Building, Feature, Kind, Lot, Needs, Patch, Plan, Roof, Shape, Shed, Site }

// 20 by 30 m, with only the front street and nothing built. 35% of it is 210 m².
pub const open_site = Site { lot: Lot { width: 2000, depth: 3000 } }

pub const low_roof = Roof { shape: :flat, eaves: 240, peak: 240 }

// A shed of 4 by 3 m.
pub fn shed_at(x: Int, y: Int, roof: Roof = low_roof) -> Shed {
  Shed { x, y, width: 400, depth: 300, roof }
}

pub fn house(x: Int, y: Int, width: Int, depth: Int, overhang: Int = 0) -> Building {
  Building { kind: :house, x, y, width, depth, overhang }
}

pub const no_needs = Needs {}

pub fn patch(kind: Feature, x: Int, y: Int, width: Int, depth: Int) -> Patch {
  Patch { kind, x, y, width, depth }
}

// On a lot of 16 by 25 m, the house is 1 m from the right fence and 8 m from the rear one. Roofs
// cover 146 m², which is 6 m² too much.
pub const plan_a = Plan {
  site: Site {
    lot: Lot { width: 1600, depth: 2500 },
    buildings: [
      house(600, 600, 900, 1100),
      Building { kind: :garage, x: 50, y: 600, width: 500, depth: 700 },
    ],
  },
  shed: shed_at(100, 2050),
}

// The lot has 3 m between its setbacks, and the shed is 4 by 3.2 m.
pub const slim_plan = Plan {
  site: Site { lot: Lot { width: 500, depth: 2600 } },
  shed: Shed { ..shed_at(50, 2000), depth: 320 },
  needs: Needs { length: 350, breadth: 250 },
}

// Generated plans are mostly huge and empty. This one is a garden where things meet, with any
// number of buildings and streets, and a shed that's likely to be near a limit.
pub fn garden_plan(seed: Int) -> Plan {
  var rng = random.new(seed)
  lot = Lot {
    width: 900 + rng.below(1400),
    depth: 1500 + rng.below(1500),
    has_left_street: rng.below(4) == 0,
    has_right_street: rng.below(4) == 0,
    has_rear_street: rng.below(4) == 0,
  }

  var buildings = List<Building>()
  for _ in 0..rng.below(9) {
    buildings.push(Building {
      kind: Kind.all[rng.below(Kind.all.size)],
      x: rng.below(lot.width),
      y: rng.below(lot.depth * 2 / 3),
      width: 50 + rng.below(600),
      depth: 50 + rng.below(600),
      overhang: rng.below(151),
    })
  }

  eaves = 200 + rng.below(140)
  roof = Roof {
    shape: Shape.all[rng.below(3)],
    facing: Side.all[rng.below(4)],
    eaves,
    peak: eaves + rng.below(130),
    overhang: rng.below(61),
  }

  (width, depth) = (150 + rng.below(300), 150 + rng.below(300))
  (x, y) = (rng.below(lot.width - width), 400 + rng.below(lot.depth - depth - 400))
  Plan { site: Site { lot, buildings }, shed: Shed { x, y, width, depth, roof } }
}

// The same garden, with needs that her shed is just big enough for, and patches in its way.
pub fn needy_plan(seed: Int) -> Plan {
  current = garden_plan(seed)
  (lot, shed) = (current.site.lot, current.shed)
  var rng = random.new(seed + 1), needs = no_needs
  if rng.below(2) == 0 { needs.length = max(150, shed.depth - rng.below(100)) }
  if rng.below(2) == 0 { needs.breadth = max(150, shed.width - rng.below(100)) }
  if rng.below(3) == 0 { needs.eaves = max(180, shed.roof.eaves - rng.below(40)) }
  if rng.below(3) == 0 { needs.peak = max(180, shed.roof.peak - rng.below(80)) }
  for _ in 0..rng.below(7) {
    (x, y) = (rng.below(lot.width), rng.below(lot.depth))
    kind = Feature.all[rng.below(Feature.all.size)]
    needs.patches.push(patch(kind, x, y, 50 + rng.below(900), 50 + rng.below(900)))
  }

  Plan { ..current, needs }
}

// Reads a sentence as a person would, without the page's own code. It gives the words, with a # for
// each decimal figure, and the figures in ten-thousandths, which for an area are square
// centimetres.
pub fn read_out(sentence: Str) -> (Text, List<Int>) {
  var words = List<Text>(), figures = List<Int>()
  for word in sentence.replace("\u{a0}", " ").split(' ') {
    (whole, fraction) = word.replace(",", "").replace("−", "-").cut('.')
    places = fraction else ""
    if not places.is_empty() and "{whole}{places.pad_end(4, fill: '0')}".to_int() is some(figure) {
      expect 2 <= places.size <= 4
      words.push("#")
      figures.push(figure)
    } else {
      words.push(word)
    }
  }

  (words.join(" "), figures)
}

pub fn boundary(lot: Lot, side: Side) -> Text {
  match side {
    :front => "front street"
    :left => if lot.has_left_street { "left street" } else { "left fence" }
    :right => if lot.has_right_street { "right street" } else { "right fence" }
    :rear => if lot.has_rear_street { "rear street" } else { "rear fence" }
  }
}

// Opens the page with this plan already saved.
pub fn open_with(site: Site, shed: Shed, needs: Needs = no_needs) -> BrowserTab {
  tab = open_blank_tab()
  tab.store(:local, "plan", json.encode(Plan { site, shed, needs }))
  tab.visit("/")
  tab
}

pub fn choose_example(tab: BrowserTab, label: Str) {
  tab.click("Start from")
  tab.click(role(:menuitem, label))
}

// Types a number, and leaves its field.
pub fn answer(tab: BrowserTab, label: Str, text: Str) {
  tab.type(label, text)
  tab.press("tab")
}

// Adds a patch in the Needs step, and types its width, depth, and distances from the left and
// front.
pub fn add_patch(tab: BrowserTab, kind: Str, lengths: [Str]) {
  for target in ["Needs", "Add a patch"] { tab.click(target) }
  tab.click(role(:menuitem, kind))
  labels = ["Width", "Depth", "From the left fence", "From the front street"]
  for i, length in lengths { answer(tab, labels[i], length) }
}

pub fn saved_plan(tab: BrowserTab) -> Plan {
  stored = tab.stored(:local, "plan") else panic("nothing is saved")
  json.try_decode<Plan>(stored) else panic("what's saved isn't a plan")
}

// A number that's an attribute of the one element that `selector` matches.
pub fn number_in(tab: BrowserTab, selector: Str, name: Str) -> F64 {
  tab.attribute(css(selector), name)?.to_float() else panic("{selector} has no number for {name}")
}

// Where a rectangle is drawn on the plan, as (x, y, width, depth) in centimetres. The scale comes
// from the drawn boundary, of a lot that's `lot_width` wide.
pub fn drawn(tab: BrowserTab, selector: Str, lot_width: Int = 2000) -> (Int, Int, Int, Int) {
  names = ["x", "y", "width", "height"]
  lot = names.map(name => number_in(tab, ".plan .boundary", name))
  box = names.map(name => number_in(tab, ".plan {selector}", name))
  lengths = [box[0] - lot[0], lot[1] + lot[3] - box[1] - box[3], box[2], box[3]]
  cm = lengths.map(it => (it / lot[2] * F64(lot_width)).round().to_int_clamped(-99_999, 99_999))
  (cm[0], cm[1], cm[2], cm[3])
}

// Puts in the no-break space that the page has before each unit. `texts` reads that as a plain
// space, but a target has to match it.
pub fn unbroken(text: Str) -> Text { text.replace(" m", "\u{a0}m") }
