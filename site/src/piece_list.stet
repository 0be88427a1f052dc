// The buildings or the patches as a list, whose rows open to show their measurements.
//
// A removal puts something else under the pointer, which the rest of a double click mustn't reach.
// Two things here see to that: the rows' keys stop its click, and a task stops it taking the focus.
import browser
import icons { Icon }
import widgets/menus
import ./geometry { Side }
import ./groups { Group, PieceKind, with_piece, without_piece }
import ./guide
import ./length_field { LengthField }
import ./pieces { walls_of }
import ./state
import ./units { size }
import ./wording { boundary_name, row_name }

var has_just_removed = false

// The second press can land anywhere, since all that's below the row has moved up.
task keep_focus_after_removal {
  document.on_mousedown(press => {
    if press.detail <= 1 { @has_just_removed = false }
    if @has_just_removed { press.prevent_default() }
  })

  // A listener only lasts as long as its task.
  await until false
}

fn add(group: Group, kind: PieceKind) {
  state.save(with_piece(state.shown, kind))
  guide.open_row(group, group.size(state.shown) - 1)
}

fn remove(group: Group, index: Int) {
  @has_just_removed = true
  state.save(without_piece(state.shown, group, index))
  guide.close_row(group)
  Window.focus("question")
}

pub view PieceList(group: Group) {
  rows = group.size(state.shown)

  if rows > 0 {
    <ul class="piece-list">
      // With the count in its key, a row that moves up is a new one. The page then drops the rest
      // of a double click, which it wouldn't if the same Remove button were still there.
      for index in 0..rows key (index, rows) { <Row group={group} index={index}/> }
    </ul>
  }
  if rows < group.max_size {
    <menus.Menu>
      view label() { <Icon name={icons.plus}/> "Add a {group.one}" }
      for kind in group.kinds() key kind {
        <menus.MenuItem on.click={add(group, kind)}>{kind.label()}</menus.MenuItem>
      }
    </menus.Menu>
  } else {
    <p>"The guide has room for {group.max_size} {group.many}."</p>
  }
}

view Row(group: Group, index: Int) {
  (piece, name) = (group.piece(index), row_name(state.shown, group, index))
  (lot, walls) = (state.shown.site.lot, walls_of(state.shown, piece))
  is_open = guide.chosen == piece

  <li class.open={is_open}>
    <div class="heading">
      <button
        class="plain"
        aria-label="Measure {name}"
        aria-expanded={is_open}
        on.click={if is_open { guide.close_row(group) } else { guide.open_row(group, index) }}
      >
        <Icon name={if is_open { icons.chevron_down } else { icons.chevron_right }}/>
        <strong>{name}</strong>
        <small>{size(walls.width(), walls.depth())}</small>
      </button>
      <button class="ghost icon" aria-label="Remove {name}" on.click={remove(group, index)}>
        <Icon name={icons.trash_2}/>
      </button>
    </div>
    if piece is :building(_) and not lot.bounds().encloses(walls) {
      <p class="overflow">"This doesn't fit on the lot. Only the part inside counts."</p>
    }
    if is_open {
      <div class="pair">
        <LengthField label="Width" measure={:width(piece)}/>
        <LengthField label="Depth" measure={:depth(piece)}/>
        for side in [Side.left, :front] {
          <LengthField
            label="From the {boundary_name(lot, side)}"
            measure={:distance(piece, side)}
          />
        }
        if piece is :building(_) {
          <LengthField label="Roof overhang" measure={:building_overhang(index)}/>
        }
      </div>
    }
  </li>
}
