// The suggestions for the plan that's shown, and which of them is outlined on the drawings.
import icons { Icon }
import ./advice
import ./impasse { impasse }
import ./needs { will_do }
import ./needs_wording { impasse_words }
import ./plan { Needs, Plan }
import ./state
import ./suggestions { Suggestion, Way, suggestions }

live offered = suggestions(state.shown.site, state.shown.needs, state.shown.shed)
var pointed_at: Way? = none

pub live outlined = @offered.first_where(it => some(it.way) == @pointed_at) else @offered.first()

fn adopt(suggestion: Suggestion) {
  state.save(Plan { ..state.shown, shed: suggestion.shed })
  @pointed_at = none
  Window.focus("verdict")
}

pub view Alternatives() {
  (site, needs, shed) = (state.shown.site, state.shown.needs, state.shown.shed)

  if will_do(site, needs, shed) { return }

  <section class="alternatives">
    <h2>
      if state.failures.is_empty() { "To suit your needs" } else { "To avoid the permit" }
    </h2>
    if not @offered.is_empty() {
      <ul>
        for suggestion in @offered { <Alternative suggestion={suggestion}/> }
      </ul>
      and_needs = if needs == Needs {} { "" } else { " and keeps all of your needs" }
      <p class="muted">
        "Each passes every check{and_needs}. The one that's marked is outlined in blue on the drawings."
      </p>
    } else if impasse(site, needs, shed) is some(reason) {
      <p class="no-way">{impasse_words(state.shown, reason)}</p>
    } else {
      <p class="on-hold">
        "No suggestion enlarges or raises the shed. Make it as large and as high as you need, or ask for less, to see what can be done."
      </p>
    }
  </section>
}

view Alternative(suggestion: Suggestion) {
  headline = advice.headline(state.shown, suggestion)

  <li
    class.outlined={@outlined?.way == some(suggestion.way)}
    on.pointerenter={@pointed_at = suggestion.way}
    on.focusin={@pointed_at = suggestion.way}
  >
    match suggestion.way {
      :move => <Icon name={icons.move}/>
      :trim | :overhang => <Icon name={icons.scissors}/>
      :lower => <Icon name={icons.arrow_down_to_line}/>
      :turn => <Icon name={icons.rotate_cw}/>
      :mix => <Icon name={icons.shuffle}/>
    }
    <div>
      <h3>{headline}</h3>
      <p>{advice.instructions(state.shown, suggestion)}</p>
    </div>
    <button class="small" aria-label="Use this: {headline}" on.click={adopt(suggestion)}>
      "Use this"
    </button>
  </li>
}
