import ./plan { Building, Lot, Roof, Shed, Site }

// 20 by 30 m, with only the front street and nothing built. 35% of it is 210 m².
pub const open_site = Site { lot: Lot { width: 2000, depth: 3000 } }

pub const low_roof = Roof { shape: :flat, eaves: 240, peak: 240 }

// A shed of 4 by 3 m.
pub fn shed_at(x: Int, y: Int, roof: Roof = low_roof) -> Shed {
  Shed { x, y, width: 400, depth: 300, roof }
}

pub fn house(x: Int, y: Int, width: Int, depth: Int, overhang: Int = 0) -> Building {
  Building { kind: :house, x, y, width, depth, overhang }
}
