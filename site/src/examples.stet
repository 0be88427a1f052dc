// Plans to start from. Apart from the empty lot, each runs into the rules in a different way.
import ./plan { Building, Lot, Plan, Roof, Shed, Site }

pub const corner_lot = Plan {
  site: Site {
    lot: Lot { width: 1600, depth: 2500, has_right_street: true },
    buildings: [
      Building { kind: :house, x: 450, y: 650, width: 800, depth: 850, overhang: 40 },
      Building { kind: :garage, x: 130, y: 750, width: 320, depth: 560, overhang: 20 },
    ],
  },
  shed: Shed {
    x: 990,
    y: 2080,
    width: 400,
    depth: 300,
    roof: Roof { shape: :gable, facing: :left, eaves: 230, peak: 360, overhang: 25 },
  },
}

const crowded_lot = Plan {
  site: Site {
    lot: Lot { width: 1400, depth: 2200 },
    buildings: [
      Building { kind: :house, x: 200, y: 600, width: 900, depth: 750, overhang: 50 },
      Building { kind: :extension, x: 200, y: 1350, width: 400, depth: 250, overhang: 20 },
    ],
  },
  shed: Shed {
    x: 740,
    y: 1700,
    width: 350,
    depth: 270,
    roof: Roof { shape: :flat, eaves: 250, peak: 320, overhang: 30 },
  },
}

const narrow_garden = Plan {
  site: Site {
    lot: Lot { width: 700, depth: 2600 },
    buildings: [Building { kind: :house, x: 0, y: 600, width: 700, depth: 700 }],
  },
  shed: Shed {
    x: 200,
    y: 2190,
    width: 300,
    depth: 300,
    roof: Roof { shape: :lean_to, facing: :rear, eaves: 220, peak: 300, overhang: 20 },
  },
}

const empty_lot = Plan {
  site: Site { lot: Lot { width: 1500, depth: 2500 } },
  shed: Shed {
    x: 200,
    y: 2000,
    width: 300,
    depth: 250,
    roof: Roof { shape: :gable, eaves: 210, peak: 290, overhang: 20 },
  },
}

pub table Example | label: Str {
  corner          | "A corner lot"
  crowded         | "A crowded lot"
  narrow          | "A narrow garden"
  empty           | "An empty lot"
}

pub table Example.plan(self) -> Plan {
  :corner  => corner_lot
  :crowded => crowded_lot
  :narrow  => narrow_garden
  :empty   => empty_lot
}
