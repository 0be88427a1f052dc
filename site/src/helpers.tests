// Plans to test with, and a reader of the page's sentences.
import random
import ./geometry { Side }
import ./measures { Least, Measure }
import ./pieces { pieces }
import ./plan {
  Building, BuildingKind, Lot, Needs, Patch, PatchKind, Plan, Roof, Shape, Shed, Site,
}

// 20 by 30 m, with only the front street and nothing built. 35% of it is 210 m².
pub const open_site = Site { lot: Lot { width: 2000, depth: 3000 } }

pub const low_roof = Roof { shape: :flat, eaves: 240, peak: 240 }

// A shed of 4 by 3 m.
pub fn shed_at(x: Int, y: Int, roof: Roof = low_roof) -> Shed {
  Shed { x, y, width: 400, depth: 300, roof }
}

pub fn house(x: Int, y: Int, width: Int, depth: Int, overhang: Int = 0) -> Building {
  Building { kind: :house, x, y, width, depth, overhang }
}

pub const no_needs = Needs {}

pub fn patch(kind: PatchKind, x: Int, y: Int, width: Int, depth: Int) -> Patch {
  Patch { kind, x, y, width, depth }
}

// On a lot of 16 by 25 m, the house is 1 m from the right fence and 8 m from the rear one. Roofs
// cover 146 m², which is 6 m² too much.
pub const plan_a = Plan {
  site: Site {
    lot: Lot { width: 1600, depth: 2500 },
    buildings: [
      house(600, 600, 900, 1100),
      Building { kind: :garage, x: 50, y: 600, width: 500, depth: 700 },
    ],
  },
  shed: shed_at(100, 2050),
}

// The lot has 3 m between its setbacks, and the shed is 4 by 3.2 m.
pub const slim_plan = Plan {
  site: Site { lot: Lot { width: 500, depth: 2600 } },
  shed: Shed { ..shed_at(50, 2000), depth: 320 },
  needs: Needs { length: 350, breadth: 250 },
}

// Generated plans are mostly huge and empty. This one is a garden where things meet, with any
// number of buildings and streets, and a shed that's likely to be near a limit.
pub fn garden_plan(seed: Int) -> Plan {
  var rng = random.new(seed)
  lot = Lot {
    width: 900 + rng.below(1400),
    depth: 1500 + rng.below(1500),
    has_left_street: rng.below(4) == 0,
    has_right_street: rng.below(4) == 0,
    has_rear_street: rng.below(4) == 0,
  }

  var buildings = List<Building>()
  for _ in 0..rng.below(9) {
    buildings.push(Building {
      kind: BuildingKind.all[rng.below(BuildingKind.all.size)],
      x: rng.below(lot.width),
      y: rng.below(lot.depth * 2 / 3),
      width: 50 + rng.below(600),
      depth: 50 + rng.below(600),
      overhang: rng.below(151),
    })
  }

  eaves = 200 + rng.below(140)
  roof = Roof {
    shape: Shape.all[rng.below(3)],
    facing: Side.all[rng.below(4)],
    eaves,
    peak: eaves + rng.below(130),
    overhang: rng.below(61),
  }

  (width, depth) = (150 + rng.below(300), 150 + rng.below(300))
  (x, y) = (rng.below(lot.width - width), 400 + rng.below(lot.depth - depth - 400))
  Plan { site: Site { lot, buildings }, shed: Shed { x, y, width, depth, roof } }
}

// The same garden, with needs that her shed is just big enough for, and patches in its way.
pub fn needy_plan(seed: Int) -> Plan {
  current = garden_plan(seed)
  (lot, shed) = (current.site.lot, current.shed)
  var rng = random.new(seed + 1), needs = no_needs
  if rng.below(2) == 0 { needs.length = max(150, shed.depth - rng.below(100)) }
  if rng.below(2) == 0 { needs.breadth = max(150, shed.width - rng.below(100)) }
  if rng.below(3) == 0 { needs.eaves = max(180, shed.roof.eaves - rng.below(40)) }
  if rng.below(3) == 0 { needs.peak = max(180, shed.roof.peak - rng.below(80)) }
  for _ in 0..rng.below(7) {
    (x, y) = (rng.below(lot.width), rng.below(lot.depth))
    kind = PatchKind.all[rng.below(PatchKind.all.size)]
    needs.patches.push(patch(kind, x, y, 50 + rng.below(900), 50 + rng.below(900)))
  }

  Plan { ..current, needs }
}

// Every measurement of a plan. measures.tests checks that none is missing.
pub fn measures_of(current: Plan) -> List<Measure> {
  var all: List<Measure> = [:lot_width, :lot_depth, :shed_overhang, :eaves, :peak]
  for least in [Least.length, :breadth, :height(:eaves), :height(:peak)] { all.push(:least(least)) }
  for piece in pieces(current) {
    all.extend([:width(piece), :depth(piece)])
    for side in Side.all { all.push(:distance(piece, side)) }
    if piece is :building(index) { all.push(:building_overhang(index)) }
  }

  all
}

// Reads a sentence as a person would, without the page's own code. It gives the words, with a # for
// each decimal figure, and the figures in ten-thousandths, which for an area are square
// centimetres.
pub fn read_out(sentence: Str) -> (Text, List<Int>) {
  var words = List<Text>(), figures = List<Int>()
  for word in sentence.replace("\u{a0}", " ").split(' ') {
    (whole, fraction) = word.replace(",", "").replace("−", "-").cut('.')
    places = fraction else ""
    if not places.is_empty() and "{whole}{places.pad_end(4, fill: '0')}".to_int() is some(figure) {
      expect 2 <= places.size <= 4
      words.push("#")
      figures.push(figure)
    } else {
      words.push(word)
    }
  }

  (words.join(" "), figures)
}

pub fn boundary(lot: Lot, side: Side) -> Text {
  match side {
    :front => "front street"
    :left => if lot.has_left_street { "left street" } else { "left fence" }
    :right => if lot.has_right_street { "right street" } else { "right fence" }
    :rear => if lot.has_rear_street { "rear street" } else { "rear fence" }
  }
}
