// The plan that's being worked on, which is saved in the browser.
//
// While a number is being typed or a piece dragged, the page shows a draft. Each new draft is made
// from the saved plan, so the values on the way leave no trace, and a draft can simply be dropped.
import storage
import ./examples
import ./plan { Plan }
import ./verdict

live store = storage.slot("plan", examples.corner_lot, on.outside_change: @draft = none)
var draft: Plan? = none

pub live saved = @store.value
pub live shown = @draft else @saved
pub live findings = verdict.findings(@shown.site, @shown.shed)
pub live failures = @findings.filter(it => not it.passes())

pub fn preview(next: Plan) { @draft = next }
pub fn drop_draft() { @draft = none }

pub fn keep_draft() {
  if @draft is some(next) { save(copy next) }
}

pub fn save(next: Plan) {
  @draft = none
  if next != @saved { @store.set(next) }
}
