// A building or a patch in its list, which opens to show its measurements.
import icons { Icon }
import ./editing { Piece, walls_of }
import ./geometry { Side }
import ./length_field { LengthField }
import ./state
import ./units { size }
import ./wording { boundary_name }

pub view PieceRow(piece: Piece, name: Str, is_open: Bool, on.toggle, on.remove) {
  (lot, walls) = (state.shown.site.lot, walls_of(state.shown, piece))

  <li class.open={is_open}>
    <div class="heading">
      <button
        class="plain"
        aria-label="Measure {name}"
        aria-expanded={is_open}
        on.click={on.toggle()}
      >
        <Icon name={if is_open { icons.chevron_down } else { icons.chevron_right }}/>
        <strong>{name}</strong>
        <small>{size(walls.width(), walls.depth())}</small>
      </button>
      <button class="ghost icon" aria-label="Remove {name}" on.click={on.remove()}>
        <Icon name={icons.trash_2}/>
      </button>
    </div>
    if piece is :building(_) and not lot.bounds().encloses(walls) {
      <p class="overflow">"This doesn't fit on the lot. Only the part inside counts."</p>
    }
    if is_open {
      <div class="pair">
        <LengthField label="Width" measure={:width(piece)}/>
        <LengthField label="Depth" measure={:depth(piece)}/>
        for side in [Side.left, :front] {
          <LengthField
            label="From the {boundary_name(lot, side)}"
            measure={:distance(piece, side)}
          />
        }
        if piece is :building(_) {
          <LengthField label="Roof overhang" measure={:overhang(piece)}/>
        }
      </div>
    }
  </li>
}
