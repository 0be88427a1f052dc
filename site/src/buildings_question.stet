// The questions about what already stands on the lot.
import icons { Icon }
import widgets/menus
import ./buildings { with_building, without_building }
import ./guide
import ./piece_row { PieceRow, row_key }
import ./plan { Kind, max_buildings }
import ./state
import ./units { square_metres }
import ./wording { building_name }
import ./zoning

fn add(kind: Kind) {
  state.save(with_building(state.shown, kind))
  guide.choose_building(state.shown.site.buildings.size - 1)
}

fn remove(index: Int) {
  state.save(without_building(state.shown, index))
  guide.choose_building(none)
  Window.focus("question")
}

pub view BuildingsQuestion() {
  site = state.shown.site

  <p>"List everything that has a roof. They may overlap, and shared ground counts once."</p>
  if not site.buildings.is_empty() {
    <ul class="piece-list">
      for index in 0..site.buildings.size key row_key(index, site.buildings.size) {
        is_open = guide.building == some(index)
        <PieceRow
          piece={:building(index)}
          name={building_name(site, index)}
          is_open={is_open}
          on.toggle={guide.choose_building(if is_open { none } else { index })}
          on.remove={remove(index)}
        />
      }
    </ul>
  }
  if site.buildings.size < max_buildings {
    <menus.Menu>
      view label() { <Icon name={icons.plus}/> "Add a building" }
      for kind in Kind.all {
        <menus.MenuItem on.click={add(kind)}>{kind.label}</menus.MenuItem>
      }
    </menus.Menu>
  } else {
    <p>"The guide has room for {max_buildings} buildings."</p>
  }
  <p class="note">
    if site.buildings.is_empty() {
      "Nothing is built here yet."
    } else {
      "{square_metres(zoning.ground_covered_already(site))} of the lot is covered already."
    }
  </p>
}
