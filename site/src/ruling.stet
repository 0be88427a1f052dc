// The verdict in a word. Only the part of a building that's inside the lot is counted, so a pass
// can't be trusted while one sticks out: a measurement is probably wrong.
import ./geometry { Side }
import ./plan { Building, Lot, Shed, Site }
import ./zoning

pub table Ruling | heading: Str          | brief: Str {
  exempt         | "No permit needed"    | "No permit needed"
  qualified      | qualified_pass        | qualified_pass
  needs_permit   | "This needs a permit" | "Needs a permit"
}

const qualified_pass = "No permit needed, if these measurements are right"

pub fn ruling_on(site: Site, shed: Shed) -> Ruling {
  claim (result == :needs_permit) == not zoning.is_exempt(site, shed)

  // A pass is plain just when every wall is on the lot.
  claim (result == :exempt)
    == (zoning.is_exempt(site, shed) and every it in site.buildings {
      it.x + it.width <= site.lot.width and it.y + it.depth <= site.lot.depth
    })

  if not zoning.needs_no_permit(site, shed) { return :needs_permit }
  if site.buildings.any(it => sticks_out(site.lot, it)) { :qualified } else { :exempt }
}

// How many centimetres a building's walls reach past one boundary.
pub data Crossing { side: Side, length: Int }

pub fn crossings(lot: Lot, building: Building) -> List<Crossing> {
  // A building is measured from the left and the front, so it can only cross the other two.
  spec right = Crossing { side: :right, length: building.x + building.width - lot.width }
  spec rear = Crossing { side: :rear, length: building.y + building.depth - lot.depth }
  claim every it: Crossing {
    result.has(it) == ((it == right or it == rear) and it.length > 0)
  }

  claim result.is_empty() == not sticks_out(lot, building)

  Side.all
    .map(side => Crossing { side, length: -lot.bounds().distance_inside(building.walls(), side) })
    .filter(it => it.length > 0)
}

pub fn sticks_out(lot: Lot, building: Building) -> Bool {
  not lot.bounds().encloses(building.walls())
}
