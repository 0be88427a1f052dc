// The suggestions for the plan that's shown, and which of them is outlined on the drawings.
import icons { Icon }
import ./advice
import ./plan { Plan, min_shed_side }
import ./state
import ./suggestions { Suggestion, Way, suggestions }
import ./units { size }

live offered = suggestions(state.shown.site, state.shown.needs, state.shown.shed)
var pointed_at: Way? = none

pub live outlined = @offered.first_where(it => some(it.way) == @pointed_at) else @offered.first()

fn adopt(suggestion: Suggestion) {
  state.save(Plan { ..state.shown, shed: suggestion.shed })
  @pointed_at = none
  Window.focus("verdict")
}

pub view Alternatives() {
  if state.failures.is_empty() { return }

  <section class="alternatives">
    <h2>"To avoid the permit"</h2>
    if @offered.is_empty() {
      <p class="no-way">
        "Nothing will do it. Even a low shed of {size(min_shed_side, min_shed_side)} breaks a rule wherever it stands on this lot, so you'll have to apply."
      </p>
    } else {
      <ul>
        for suggestion in @offered { <Alternative suggestion={suggestion}/> }
      </ul>
      <p class="muted">
        "Each passes every check. The one that's marked is outlined in blue on the drawings."
      </p>
    }
  </section>
}

view Alternative(suggestion: Suggestion) {
  headline = advice.headline(state.shown, suggestion)

  <li
    class.outlined={@outlined?.way == some(suggestion.way)}
    on.pointerenter={@pointed_at = suggestion.way}
    on.focusin={@pointed_at = suggestion.way}
  >
    match suggestion.way {
      :move => <Icon name={icons.move}/>
      :trim | :overhang => <Icon name={icons.scissors}/>
      :lower => <Icon name={icons.arrow_down_to_line}/>
      :turn => <Icon name={icons.rotate_cw}/>
      :mix => <Icon name={icons.shuffle}/>
    }
    <div>
      <h3>{headline}</h3>
      <p>{advice.instructions(state.shown, suggestion)}</p>
    </div>
    <button class="small" aria-label="Use this: {headline}" on.click={adopt(suggestion)}>
      "Use this"
    </button>
  </li>
}
