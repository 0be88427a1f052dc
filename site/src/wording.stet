// What things are called.
import ./plan { Site }

// Buildings of one kind are told apart by a number.
pub fn building_name(site: Site, index: Int) -> Text {
  kind = site.buildings[index].kind
  if site.buildings.count(it => it.kind == kind) == 1 { return kind.label }
  "{kind.label} {site.buildings[..index].count(it => it.kind == kind) + 1}"
}
