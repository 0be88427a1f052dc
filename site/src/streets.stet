// Which boundaries run along a street. The front always does.
import ./geometry { Side }
import ./plan { Plan }

pub fn with_street(current: Plan, side: Side, has_street: Bool) -> Plan {
  claim every other: Side {
    result.site.lot.has_street(other)
      == if other == side and side != :front {
        has_street
      } else {
        current.site.lot.has_street(other)
      }
  }

  claim result.shed == current.shed and result.site.buildings == current.site.buildings
  claim result.site.lot.bounds() == current.site.lot.bounds() and result.needs == current.needs

  var changed = current
  match side {
    :left => changed.site.lot.has_left_street = has_street
    :right => changed.site.lot.has_right_street = has_street
    :rear => changed.site.lot.has_rear_street = has_street
    :front => {}
  }

  changed
}
