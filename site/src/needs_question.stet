// The questions about what she needs of the shed.
import ./length_field { LengthField }
import ./piece_list { PieceList }
import ./plan { Level }
import ./state
import ./wording { capitalized, least_height_name }

pub view NeedsQuestion() {
  shape = state.shown.shed.roof.shape

  <p>
    "Every suggestion will keep these, and none changes the verdict. Each is optional, so empty a field to clear it."
  </p>
  <div class="pair">
    <LengthField label="Least length" measure={:least(:length)}/>
    <LengthField label="Least breadth" measure={:least(:breadth)}/>
    <p>"The walls have to hold this size, either way round."</p>
    for level in Level.all {
      <LengthField
        label={capitalized(least_height_name(shape, level))}
        measure={:least(:height(level))}
      />
    }
    if shape == :flat { <p>"A flat roof ignores the second height."</p> }
  </div>
  <p>
    "Mark each patch that it has to stay off. Its walls may touch one, and its roof may hang over."
  </p>
  <PieceList group={:patches}/>
}
