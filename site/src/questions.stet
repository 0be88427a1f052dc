// The questions, one at a time.
import icons { Icon }
import widgets/tabs
import ./buildings_question { BuildingsQuestion }
import ./geometry { Side }
import ./guide { Question }
import ./length_field { LengthField }
import ./needs_question { NeedsQuestion }
import ./roof_question { RoofQuestion }
import ./state
import ./streets { with_street }
import ./units { metres, square_metres }
import ./wording { boundary_name }
import ./zoning

pub view Questions() {
  <section class="questions">
    <tabs.Tabs
      id="steps"
      aria-label="Questions"
      items={Question.all}
      selected={guide.question}
      on.select={guide.go_to(value)}
    >
      view label(question) { {question.label} }
    </tabs.Tabs>
    <tabs.Panel id="steps">
      <h2 id="question" tabindex="-1">{guide.question.heading}</h2>
      match guide.question {
        :lot => <LotQuestion/>
        :streets => <StreetsQuestion/>
        :buildings => <BuildingsQuestion/>
        :shed => <ShedQuestion/>
        :roof => <RoofQuestion/>
        :needs => <NeedsQuestion/>
      }
      <BackAndNext/>
    </tabs.Panel>
  </section>
}

view BackAndNext() {
  fn go_to(question: Question) {
    guide.go_to(question)
    Window.focus("question")
  }

  <footer>
    <small class="muted">"Step {Int(guide.question) + 1} of {Question.all.size}"</small>
    if Question.all.get(Int(guide.question) - 1) is some(previous) {
      <button class="ghost" on.click={go_to(previous)}>"Back"</button>
    }
    if Question.all.get(Int(guide.question) + 1) is some(next) {
      <button class="primary" on.click={go_to(next)}>
        "Next: {next.label}" <Icon name={icons.arrow_right}/>
      </button>
    } else {
      <button class="primary" on.click={Window.focus("verdict")}>"See the verdict"</button>
    }
  </footer>
}

view LotQuestion() {
  lot = state.shown.site.lot

  <p>
    "Type over what's here, and the plan redraws as you answer. Left and right are as you see them from the front street."
  </p>
  <div class="pair">
    <LengthField label="Lot width" measure={:lot_width}/>
    <LengthField label="Lot depth" measure={:lot_depth}/>
  </div>
  <p class="note">
    "That's {square_metres(lot.bounds().area())}, of which roofs may cover {square_metres(zoning.coverage_limit(lot))}."
  </p>
}

view StreetsQuestion() {
  lot = state.shown.site.lot

  <p>"Tick each boundary that runs along a street. On a corner lot, both streets count."</p>
  <div class="streets">
    for side in [Side.front, :left, :right, :rear] {
      <label>
        <input
          type="checkbox"
          aria-label="Street at the {side.name}"
          checked={lot.has_street(side)}
          disabled={side == :front}
          on.change={state.save(with_street(state.shown, side, checked))}
        />
        "Street at the {side.name}"
        <small>"keep back {metres(zoning.setback(lot, side))}"</small>
      </label>
    }
  </div>
}

view ShedQuestion() {
  (lot, shed) = (state.shown.site.lot, state.shown.shed)

  <p>
    "Measure the outside of its walls. Give a distance to one side, and the opposite one follows."
  </p>
  <div class="pair">
    <LengthField label="Shed width" measure={:width(:shed)}/>
    <LengthField label="Shed depth" measure={:depth(:shed)}/>
    for side in [Side.left, :right, :front, :rear] {
      <LengthField label="From the {boundary_name(lot, side)}" measure={:distance(:shed, side)}/>
    }
  </div>
  <button on.click={state.turn_shed()}>
    <Icon name={icons.rotate_cw}/> "Turn it a quarter"
  </button>
  <p class="note">"That's {square_metres(shed.walls().area())} of floor."</p>
}
