// The questions about what already stands on the lot.
import ./piece_list { PieceList }
import ./state
import ./units { square_metres }
import ./zoning

pub view BuildingsQuestion() {
  site = state.shown.site

  <p>"List everything that has a roof. They may overlap, and shared ground counts once."</p>
  <PieceList group={:buildings}/>
  <p class="note">
    if site.buildings.is_empty() {
      "Nothing is built here yet."
    } else {
      "{square_metres(zoning.ground_covered_already(site))} of the lot is covered already."
    }
  </p>
}
