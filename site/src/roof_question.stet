// The questions about the new roof.
import ./editing { with_roof }
import ./geometry { Side }
import ./length_field { LengthField }
import ./plan { Roof, Shape }
import ./state
import ./units { square_metres }
import ./wording { capitalized, level_name }

table shape_name(shape: Shape) -> Str {
  :flat    => "Flat"
  :gable   => "Gable"
  :lean_to => "Lean-to"
}

table shape_picture(shape: Shape) -> Str {
  :flat    => "M3 10H45M8 10V28H40V10"
  :gable   => "M3 17L24 3L45 17M8 14V28H40V14"
  :lean_to => "M3 16L45 4M8 15V28H40V6"
}

fn set_shape(shape: Shape) {
  state.save(with_roof(state.shown, Roof { ..state.shown.shed.roof, shape }))
}

fn face(facing: Side) {
  state.save(with_roof(state.shown, Roof { ..state.shown.shed.roof, facing }))
}

pub view RoofQuestion() {
  roof = state.shown.shed.roof

  <div class="shapes" role="group" aria-label="Shape of the roof">
    for shape in Shape.all {
      <button aria-pressed={roof.shape == shape} on.click={set_shape(shape)}>
        <svg viewBox="0 0 48 30" aria-hidden="true"><path d={shape_picture(shape)}/></svg>
        {shape_name(shape)}
      </button>
    }
  </div>
  <Direction roof={roof}/>
  <div class="pair">
    <LengthField label="Height of the {level_name(roof.shape, :eaves)}" measure={:eaves}/>
    if roof.shape != :flat {
      <LengthField label="Height of the {level_name(roof.shape, :peak)}" measure={:peak}/>
    }
    <LengthField label="Overhang" measure={:shed_overhang}/>
  </div>
  <p class="note">
    "With its overhang all round, the roof covers {square_metres(state.shown.shed.roof_outline().area())}."
  </p>
}

view Direction(roof: Roof) {
  if roof.shape == :flat { return }

  caption = if roof.shape == :gable { "The ridge runs" } else { "The high edge is at the" }

  <div class="direction">
    <span id="direction">{caption}</span>
    <div class="segmented" role="group" aria-labelledby="direction">
      if roof.shape == :gable {
        <button aria-pressed={roof.facing.is_flank()} on.click={face(:left)}>"Side to side"</button>
        <button aria-pressed={not roof.facing.is_flank()} on.click={face(:front)}>
          "Front to rear"
        </button>
      } else {
        for side in [Side.left, :right, :front, :rear] {
          <button aria-pressed={roof.facing == side} on.click={face(side)}>
            {capitalized(side.name)}
          </button>
        }
      }
    </div>
  </div>
}
