// Plans to start from. Each runs into a different rule.
import ./plan { Building, Lot, Plan, Roof, Shed, Site }

pub const corner_lot = Plan {
  site: Site {
    lot: Lot { width: 1600, depth: 2500, has_right_street: true },
    buildings: [
      Building { kind: :house, x: 450, y: 650, width: 800, depth: 850, overhang: 40 },
      Building { kind: :garage, x: 130, y: 750, width: 320, depth: 560, overhang: 20 },
    ],
  },
  shed: Shed {
    x: 990,
    y: 2080,
    width: 400,
    depth: 300,
    roof: Roof { shape: :gable, facing: :left, eaves: 230, peak: 360, overhang: 25 },
  },
}
