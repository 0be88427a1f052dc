// Adding and removing what already stands on the lot.
import ./plan { Building, BuildingKind, Plan, Site, max_buildings }
import ./zoning

// A new building is tried at places this far apart.
const grid_step = 50

// A width, a depth and an overhang to start from.
table usual_size(kind: BuildingKind) -> (Int, Int, Int) {
  :house      => (800, 900, 40)
  :extension  => (400, 300, 20)
  :garage     => (320, 560, 20)
  :porch      => (250, 150, 20)
  :greenhouse => (200, 300, 0)
  :store      => (180, 120, 10)
}

pub fn with_building(current: Plan, kind: BuildingKind) -> Plan {
  require current.site.buildings.size < max_buildings
  claim result.shed == current.shed and result.site.lot == current.site.lot
  claim result.needs == current.needs
  claim result.site.buildings.size == current.site.buildings.size + 1
  claim current.site.buildings.is_prefix_of(result.site.buildings)

  (lot, (width, depth, overhang)) = (current.site.lot, usual_size(kind))
  building = Building {
    kind,
    x: 0,
    y: 0,
    width: min(width, lot.width),
    depth: min(depth, lot.depth),
    overhang,
  }

  buildings = current.site.buildings + [in_a_free_place(current, building) else building]
  Plan { ..current, site: Site { lot, buildings } }
}

// A new building goes where it can be seen and doesn't change the verdict by crowding the shed.
fn in_a_free_place(current: Plan, building: Building) -> Building? {
  lot = current.site.lot
  for y in zoning.front_street_setback..=lot.depth - building.depth by grid_step {
    for x in zoning.fence_setback..=lot.width - building.width by grid_step {
      placed = Building { ..building, x, y }
      is_clear = current.site.buildings.all(it => it.walls().gap_to(placed.walls()) >= 0)
      if is_clear and zoning.keeps_gap(placed, current.shed) { return placed }
    }
  }

  none
}

pub fn without_building(current: Plan, index: Int) -> Plan {
  claim result.shed == current.shed and result.site.lot == current.site.lot
  claim result.needs == current.needs
  claim result.site.buildings == current.site.buildings.without(index)

  var changed = current
  _ = changed.site.buildings.remove(index)
  changed
}
