// A field for one measurement, in metres. The plan follows it as it's typed in.
import widgets/toasts
import ./editing { Measure, limits_of, value_of, with_value }
import ./state
import ./units { bare_metres, metres, read_metres }

const arrow_step = 10

pub view LengthField(label: Str, measure: Measure) {
  // What she has typed, for as long as she's typing.
  var typed: Text? = none

  fn allowed_value(entry: Str) -> Int? {
    length = try read_metres(entry)
    if limits_of(state.saved, measure).allow(length) { length } else { none }
  }

  fn try_out(entry: Str) {
    // A draft that's there before she types belongs to some other change.
    if @typed is none { state.keep_draft() }
    @typed = entry
    length = allowed_value(entry) else return state.drop_draft()
    state.preview(with_value(state.saved, measure, length))
  }

  fn finish() {
    entry = @typed.take() else return
    if allowed_value(entry) is not none { return state.keep_draft() }
    toasts.show(refusal(label, measure), kind: :warning)
  }

  fn cancel() {
    if @typed.take() is not none { state.drop_draft() }
  }

  fn step(by_length: Int) {
    limits = limits_of(state.saved, measure)
    try_out(
      bare_metres((value_of(state.shown, measure) + by_length).clamp(limits.least, limits.most))
    )
  }

  <label>
    {label}
    <span class="input">
      <input
        inputmode="decimal"
        autocomplete="off"
        aria-label={label}
        aria-invalid={@typed is some(entry) and allowed_value(entry) is none}
        value={@typed else bare_metres(value_of(state.shown, measure))}
        on.input={try_out(value)}
        on.blur={finish()}
        on.keydown.enter={finish()}
        on.keydown.escape={cancel()}
        on.keydown.up.prevent={step(arrow_step)}
        on.keydown.down.prevent={step(-arrow_step)}
      />
      <span class="muted">"m"</span>
    </span>
  </label>
}

fn refusal(label: Str, measure: Measure) -> Text {
  (limits, kept) = (limits_of(state.saved, measure), value_of(state.saved, measure))
  if limits.least == kept == limits.most {
    return "“{label}” stays at {metres(kept)}, since there's no room to change it."
  }

  range = "{bare_metres(limits.least)} to {metres(limits.most)}"
  "“{label}” takes {range}, in whole centimetres. It's still {metres(kept)}."
}
