// A field for one measurement, in metres. The plan follows it as it's typed in. Emptying a need's
// field clears the need.
import unicode
import ./measures { Measure, is_blank, limits_of, value_of }
import ./state { Entry, Reading }
import ./units { bare_metres, metres, read_metres }

const arrow_step = 10

pub view LengthField(label: Str, measure: Measure) {
  live entry = if state.entry?.measure == some(measure) { state.entry } else { none }

  fn try_out(text: Str) {
    // A draft that's there before she types belongs to some other change.
    if @entry is none { state.save_draft() }
    state.preview_entry(Entry { measure, text, reading: reading_of(label, measure, text) })
  }

  fn finish() {
    if @entry is not none { state.save_draft() }
  }

  fn cancel() {
    if @entry is not none { state.drop_draft() }
  }

  fn step(by_length: Int) {
    limits = limits_of(state.saved.plan, measure)
    try_out(
      bare_metres((value_of(state.shown, measure) + by_length).clamp(limits.least, limits.most))
    )
  }

  <label>
    {label}
    <span class="input">
      <input
        inputmode="decimal"
        autocomplete="off"
        aria-label={label}
        aria-invalid={@entry?.reading is some(:refused(_))}
        placeholder={if measure is :least(_) { "any" } else { none }}
        value={@entry?.text else written(measure)}
        on.input={try_out(value)}
        on.blur={finish()}
        on.keydown.enter={finish()}
        on.keydown.escape={cancel()}
        on.keydown.up.prevent={step(arrow_step)}
        on.keydown.down.prevent={step(-arrow_step)}
      />
      <span class="muted">"m"</span>
    </span>
  </label>
}

fn reading_of(label: Str, measure: Measure, text: Str) -> Reading {
  if measure is :least(least) and unicode.trim(text).is_empty() { return :blank(least) }
  if read_metres(text) is some(length) and state.saved.allows(measure, length) {
    return :length(length)
  }

  :refused(refusal(label, measure))
}

fn written(measure: Measure) -> Text {
  if is_blank(state.shown, measure) { "" } else { bare_metres(value_of(state.shown, measure)) }
}

fn refusal(label: Str, measure: Measure) -> Text {
  saved = state.saved.plan
  (limits, kept) = (limits_of(saved, measure), value_of(saved, measure))
  if limits.least == kept == limits.most {
    return "“{label}” stays at {metres(kept)}, since there's no room to change it."
  }

  if limits.least == limits.most {
    return "“{label}” only has room to be {metres(limits.most)}. It's still {metres(kept)}."
  }

  range = "{bare_metres(limits.least)} to {metres(limits.most)}"
  still = if is_blank(saved, measure) { "blank" } else { metres(kept) }
  "“{label}” takes {range}, in whole centimetres. It's still {still}."
}
