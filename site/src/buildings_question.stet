// The questions about what already stands on the lot.
import icons { Icon }
import widgets/menus
import ./buildings { with_building, without_building }
import ./geometry { Side }
import ./guide
import ./length_field { LengthField }
import ./plan { Building, Kind, max_buildings }
import ./ruling { sticks_out }
import ./state
import ./units { size, square_metres }
import ./wording { boundary_name, building_name }
import ./zoning

fn add(kind: Kind) {
  state.save(with_building(state.shown, kind))
  guide.choose_building(state.shown.site.buildings.size - 1)
}

fn remove(index: Int) {
  state.save(without_building(state.shown, index))
  guide.choose_building(none)
  Window.focus("question")
}

pub view BuildingsQuestion() {
  site = state.shown.site

  <p>"List everything that has a roof. They may overlap, and shared ground counts once."</p>
  if not site.buildings.is_empty() {
    <ul class="building-list">
      for index, building in site.buildings key index {
        <BuildingRow building={building} index={index}/>
      }
    </ul>
  }
  if site.buildings.size < max_buildings {
    <menus.Menu>
      view label() { <Icon name={icons.plus}/> "Add a building" }
      for kind in Kind.all {
        <menus.MenuItem on.click={add(kind)}>{kind.label}</menus.MenuItem>
      }
    </menus.Menu>
  } else {
    <p>"The guide has room for {max_buildings} buildings."</p>
  }
  <p class="note">
    if site.buildings.is_empty() {
      "Nothing is built here yet."
    } else {
      "{square_metres(zoning.ground_covered_already(site))} of the lot is covered already."
    }
  </p>
}

view BuildingRow(building: Building, index: Int) {
  (lot, name) = (state.shown.site.lot, building_name(state.shown.site, index))
  is_open = guide.building == some(index)

  <li class.open={is_open}>
    <div class="heading">
      <button
        class="plain"
        aria-label="Measure {name}"
        aria-expanded={is_open}
        on.click={guide.choose_building(if is_open { none } else { index })}
      >
        <Icon name={if is_open { icons.chevron_down } else { icons.chevron_right }}/>
        <strong>{name}</strong>
        <small>{size(building.width, building.depth)}</small>
      </button>
      <button class="ghost icon" aria-label="Remove {name}" on.click={remove(index)}>
        <Icon name={icons.trash_2}/>
      </button>
    </div>
    if sticks_out(lot, building) {
      <p class="overflow">"This doesn't fit on the lot. Only the part inside counts."</p>
    }
    if is_open {
      <div class="pair">
        <LengthField label="Width" measure={:width(:building(index))}/>
        <LengthField label="Depth" measure={:depth(:building(index))}/>
        for side in [Side.left, :front] {
          <LengthField
            label="From the {boundary_name(lot, side)}"
            measure={:distance(:building(index), side)}
          />
        }
        <LengthField label="Roof overhang" measure={:overhang(:building(index))}/>
      </div>
    }
  </li>
}
