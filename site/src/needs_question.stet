// The questions about what she needs of the shed.
import icons { Icon }
import widgets/menus
import ./guide
import ./length_field { LengthField }
import ./patches { with_patch, without_patch }
import ./piece_row { PieceRow, row_key }
import ./plan { Feature, Level, max_patches }
import ./state
import ./wording { capitalized, least_height_name, patch_name }

fn add(kind: Feature) {
  state.save(with_patch(state.shown, kind))
  guide.choose_patch(state.shown.needs.patches.size - 1)
}

fn remove(index: Int) {
  state.save(without_patch(state.shown, index))
  guide.choose_patch(none)
  Window.focus("question")
}

pub view NeedsQuestion() {
  shape = state.shown.shed.roof.shape

  <p>
    "Every suggestion will keep these, and none changes the verdict. Each is optional, so empty a field to clear it."
  </p>
  <div class="pair">
    <LengthField label="Least length" measure={:least(:length)}/>
    <LengthField label="Least breadth" measure={:least(:breadth)}/>
    <p>"The walls have to hold this size, either way round."</p>
    for level in Level.all {
      <LengthField
        label={capitalized(least_height_name(shape, level))}
        measure={:least(:height(level))}
      />
    }
    if shape == :flat { <p>"A flat roof ignores the second height."</p> }
  </div>
  <Patches/>
}

view Patches() {
  needs = state.shown.needs

  <p>
    "Mark each patch that it has to stay off. Its walls may touch one, and its roof may hang over."
  </p>
  if not needs.patches.is_empty() {
    <ul class="piece-list">
      for index in 0..needs.patches.size key row_key(index, needs.patches.size) {
        is_open = guide.patch == some(index)
        <PieceRow
          piece={:patch(index)}
          name={patch_name(needs, index)}
          is_open={is_open}
          on.toggle={guide.choose_patch(if is_open { none } else { index })}
          on.remove={remove(index)}
        />
      }
    </ul>
  }
  if needs.patches.size < max_patches {
    <menus.Menu>
      view label() { <Icon name={icons.plus}/> "Add a patch" }
      for kind in Feature.all {
        <menus.MenuItem on.click={add(kind)}>{kind.label}</menus.MenuItem>
      }
    </menus.Menu>
  } else {
    <p>"The guide has room for {max_patches} patches."</p>
  }
}
