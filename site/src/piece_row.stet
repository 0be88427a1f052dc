// A building or a patch in its list, which opens to show its measurements.
import icons { Icon }
import ./geometry { Side }
import ./length_field { LengthField }
import ./pieces { Piece, walls_of }
import ./state
import ./units { size }
import ./wording { boundary_name }

// A row that moves up after a removal has to be a new one. The page then drops the rest of a double
// click, which it wouldn't if the same Remove button were still under the pointer.
pub fn row_key(index: Int, rows: Int) -> (Int, Int) { (index, rows) }

var has_just_removed = false

// The click that's dropped would still take the focus, perhaps to the next row's Remove.
pub fn keep_focus_after_removal(press: PointerEvent) {
  if press.click_count <= 1 { @has_just_removed = false }
  if @has_just_removed { press.prevent_default() }
}

pub view PieceRow(piece: Piece, name: Str, is_open: Bool, on.toggle, on.remove) {
  (lot, walls) = (state.shown.site.lot, walls_of(state.shown, piece))

  <li class.open={is_open}>
    <div class="heading">
      <button
        class="plain"
        aria-label="Measure {name}"
        aria-expanded={is_open}
        on.click={on.toggle()}
      >
        <Icon name={if is_open { icons.chevron_down } else { icons.chevron_right }}/>
        <strong>{name}</strong>
        <small>{size(walls.width(), walls.depth())}</small>
      </button>
      <button
        class="ghost icon"
        aria-label="Remove {name}"
        on.click={
          @has_just_removed = true
          on.remove()
        }
      >
        <Icon name={icons.trash_2}/>
      </button>
    </div>
    if piece is :building(_) and not lot.bounds().encloses(walls) {
      <p class="overflow">"This doesn't fit on the lot. Only the part inside counts."</p>
    }
    if is_open {
      <div class="pair">
        <LengthField label="Width" measure={:width(piece)}/>
        <LengthField label="Depth" measure={:depth(piece)}/>
        for side in [Side.left, :front] {
          <LengthField
            label="From the {boundary_name(lot, side)}"
            measure={:distance(piece, side)}
          />
        }
        if piece is :building(index) {
          <LengthField label="Roof overhang" measure={:building_overhang(index)}/>
        }
      </div>
    }
  </li>
}
