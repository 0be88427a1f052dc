// The suggestions for the plan that's shown, and which of them is outlined on the drawings.
import icons { Icon }
import storage
import ./advice
import ./figures { is_in_round_figures }
import ./impasse { impasse }
import ./needs { will_do }
import ./needs_wording { impasse_words }
import ./plan { Needs, Plan }
import ./rounding { round_suggestions }
import ./state
import ./suggestions { Suggestion, Way, suggestions }

// It's saved apart from the plan, so that Undo, the examples and links leave it alone.
live wants_round = storage.slot("round_figures", false)

live offered = if @wants_round.value {
  round_suggestions(state.shown)
} else {
  suggestions(state.shown.site, state.shown.needs, state.shown.shed)
}

var pointed_at: Way? = none

pub live outlined = @offered.first_where(it => some(it.way) == @pointed_at) else @offered.first()

fn adopt(suggestion: Suggestion) {
  state.save(Plan { ..state.shown, shed: suggestion.shed })
  @pointed_at = none
  Window.focus("verdict")
}

pub view Alternatives() {
  (site, needs, shed) = (state.shown.site, state.shown.needs, state.shown.shed)

  if will_do(site, needs, shed) { return }

  <section class="alternatives">
    <header>
      <h2>
        if state.failures.is_empty() { "To suit your needs" } else { "To avoid the permit" }
      </h2>
      <label>
        <input type="checkbox" checked={@wants_round.value} on.change={@wants_round.set(checked)}/>
        "Round figures"
      </label>
    </header>
    if not @offered.is_empty() {
      <ul>
        for suggestion in @offered { <Alternative suggestion={suggestion}/> }
      </ul>
      and_needs = if needs == Needs {} { "" } else { " and keeps all of your needs" }
      <p class="muted">
        "Each passes every check{and_needs}. The one that's marked is outlined in blue on the drawings."
      </p>
      round = @offered.count(it => is_in_round_figures(state.shown, it))
      if @wants_round.value and round > 0 {
        unless = if round < @offered.size { ", unless its suggestion says otherwise" } else { "" }
        <p class="muted rounded">
          "These are in round figures. Each new size and distance from a boundary is a multiple of 5\u{a0}cm{unless}."
        </p>
      }
    } else if impasse(site, needs, shed) is some(reason) {
      <p class="no-way">{impasse_words(state.shown, reason)}</p>
    } else {
      <p class="on-hold">
        "No suggestion enlarges or raises the shed. Make it as large and as high as you need, or ask for less, to see what can be done."
      </p>
    }
  </section>
}

view Alternative(suggestion: Suggestion) {
  headline = advice.headline(state.shown, suggestion)

  <li
    class.outlined={@outlined?.way == some(suggestion.way)}
    on.pointerenter={@pointed_at = suggestion.way}
    on.focusin={@pointed_at = suggestion.way}
  >
    match suggestion.way {
      :move => <Icon name={icons.move}/>
      :trim | :overhang => <Icon name={icons.scissors}/>
      :lower => <Icon name={icons.arrow_down_to_line}/>
      :turn => <Icon name={icons.rotate_cw}/>
      :mix => <Icon name={icons.shuffle}/>
    }
    <div>
      <h3>{headline}</h3>
      <p>{advice.instructions(state.shown, suggestion)}</p>
      if @wants_round.value and not is_in_round_figures(state.shown, suggestion) {
        <p class="unrounded">"No round figures were found that will do, so these are exact."</p>
      }
    </div>
    <button class="small" aria-label="Use this: {headline}" on.click={adopt(suggestion)}>
      "Use this"
    </button>
  </li>
}
