// The outbuilding rules of Marrowgate, an invented city. A shed that keeps all four needs no
// permit.
import ./coverage { covered_area, covered_squares }
import ./geometry { Side }
import ./plan { Building, Level, Lot, Shed, Site }

pub const front_street_setback = 600
pub const other_street_setback = 300
pub const fence_setback = 100
pub const coverage_percent = 35
pub const height_at_boundary = 240
pub const rise_per_metre = 40
pub const height_cap = 400
pub const building_gap = 60

// The four rules together, as the claims in other files speak of them.
pub spec fn is_exempt(site: Site, shed: Shed) -> Bool {
  (every side: Side { keeps_setback(site.lot, shed, side) })
    and (every side: Side { keeps_height(site.lot, shed, side) })
    and (every building in site.buildings { keeps_gap(building, shed) })
    and squares_covered(site, shed) <= coverage_limit(site.lot)
}

pub spec fn squares_covered(site: Site, shed: Shed) -> Int {
  covered_squares(site.lot.bounds(), [shed.roof_outline()] + site.roof_outlines())
}

pub fn needs_no_permit(site: Site, shed: Shed) -> Bool {
  claim result == is_exempt(site, shed)

  Side.all.all(side => keeps_setback(site.lot, shed, side) and keeps_height(site.lot, shed, side))
    and site.buildings.all(building => keeps_gap(building, shed))
    and ground_covered(site, shed) <= coverage_limit(site.lot)
}

// Rule 1: each wall stands back from its boundary, and further if that's a street.

pub fn setback(lot: Lot, side: Side) -> Int {
  if side == :front { return front_street_setback }
  if lot.has_street(side) { other_street_setback } else { fence_setback }
}

pub fn wall_distance(lot: Lot, shed: Shed, side: Side) -> Int {
  lot.bounds().distance_inside(shed.walls(), side)
}

pub fn keeps_setback(lot: Lot, shed: Shed, side: Side) -> Bool {
  wall_distance(lot, shed, side) >= setback(lot, side)
}

// Rule 2: the roof stays under a limit that rises away from every boundary.

// A roof's distances are multiples of 5 mm, so the division leaves nothing over.
pub fn height_limit_mm(distance_mm: Int) -> Int {
  min(height_cap * 10, height_at_boundary * 10 + distance_mm * rise_per_metre / 100)
}

pub fn roof_distance_mm(lot: Lot, shed: Shed, level: Level, side: Side) -> Int {
  wall_distance(lot, shed, side) * 10 + shed.inset_mm(level, side)
}

pub fn keeps_height(lot: Lot, shed: Shed, side: Side) -> Bool {
  Level.all.all(level => {
    shed.roof.height(level) * 10 <= height_limit_mm(roof_distance_mm(lot, shed, level, side))
  })
}

// Rules 1 and 2 turned round: how near to a boundary this shed's wall may stand. It's no use for a
// roof that's over the cap, which may stand nowhere.
pub fn least_distance(lot: Lot, shed: Shed, side: Side) -> Int {
  claim (keeps_setback(lot, shed, side) and keeps_height(lot, shed, side))
    == (wall_distance(lot, shed, side) >= result and shed.roof.height(:peak) <= height_cap)

  for_roof = max(distance_for(shed, :eaves, side), distance_for(shed, :peak, side))
  max(setback(lot, side), for_roof)
}

// How near to a boundary the wall may stand, going by one level of the roof alone.
pub fn distance_for(shed: Shed, level: Level, side: Side) -> Int {
  needed_mm = (shed.roof.height(level) - height_at_boundary) * 1000 / rise_per_metre
  (needed_mm - shed.inset_mm(level, side)).ceil_div(10)
}

// Rule 3: all the roofs together cover no more than a share of the lot.

// In square centimetres, rounded down to a whole one.
pub fn coverage_limit(lot: Lot) -> Int { lot.width * lot.depth * coverage_percent / 100 }

pub fn ground_covered(site: Site, shed: Shed) -> Int {
  covered_area(site.lot.bounds(), [shed.roof_outline()] + site.roof_outlines())
}

pub fn ground_covered_already(site: Site) -> Int {
  covered_area(site.lot.bounds(), site.roof_outlines())
}

// Rule 4: there's room to walk between the shed and each other building. Their roofs may overlap.

pub fn keeps_gap(building: Building, shed: Shed) -> Bool {
  shed.walls().gap_to(building.walls()) >= building_gap
}
