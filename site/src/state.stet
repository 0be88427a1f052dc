// The plan that's being worked on, which is saved in the browser.
//
// While a number is being typed or a piece dragged, the page shows a draft. Each new draft is made
// from the saved plan, so the values on the way leave no trace, and a draft can simply be dropped.
import storage
import extra/undo { History }
import widgets/toasts
import ./editing { with_least }
import ./examples
import ./measures { Least, Measure }
import ./plan { Plan }
import ./revision { Revision }
import ./ruling { ruling_on }
import ./verdict

// What's in the field that she's typing in. It comes and goes with the draft, so that a field never
// shows a number that isn't either being judged or marked as refused.
pub data Entry { measure: Measure, text: Text, refusal: Text? = none }

live store = storage.slot("plan", examples.corner_lot, on.outside_change: forget())

// Undo never forgets a step, since the oldest may be the plan that an example replaced.
var history = History<Revision>.new(max_steps: Size.largest())
var draft: Revision? = none
pub var entry: Entry? = none

// What this tab last saved, unless another has saved since. Only its plan outlasts a reload.
var last_saved: Revision? = none

pub live saved = @store.value
live latest = @last_saved else Revision(@saved)
pub live shown = @draft?.plan else @saved
pub live can_undo = @history.can_undo() or @shown != @saved
pub live can_redo = @history.can_redo() and @shown == @saved
pub live findings = verdict.findings(@shown.site, @shown.shed)
pub live failures = @findings.filter(it => not it.passes())
pub live ruling = ruling_on(@shown.site, @shown.shed)

// The example is standing in for a plan that couldn't be read. A typed change counts at once, since
// the page would otherwise shift under the click that leaves its field.
pub live is_stand_in =
  @store.is_unreadable and @last_saved is none and (@entry is none or @shown == @saved)

// A number that's still being typed when the tab is closed or reloaded isn't lost. A phone may
// close a hidden page with no warning.
task keep_on_leaving {
  loop {
    await Window.wait_for(["pagehide", "visibilitychange"])
    keep_draft()
  }
}

pub fn preview(next: Plan) { @draft = Revision(next) }

pub fn allows(measure: Measure, length: Int) -> Bool { @latest.allows(measure, length) }

// A refused entry has no length, and so no draft.
pub fn preview_entry(typed: Entry, length: Int?) {
  @entry = typed
  @draft = if length is some(allowed) { @latest.with_value(typed.measure, allowed) } else { none }
}

pub fn preview_blank(typed: Entry, least: Least) {
  @entry = typed
  preview(with_least(@saved, least, none))
}

pub fn drop_draft() {
  @entry = none
  @draft = none
}

pub fn keep_draft() { keep(copy (@draft else @latest)) }

pub fn save(next: Plan) { keep(Revision(next)) }

pub fn turn_shed() {
  keep_draft()
  keep(@latest.turned())
}

fn keep(next: Revision) {
  if @entry?.refusal is some(refusal) { toasts.show(refusal, kind: :warning) }
  drop_draft()
  if next.plan == @saved { return }
  @history.record(copy @latest)
  write(next)
}

fn write(next: Revision) {
  @last_saved = next
  @store.set(next.plan)
}

pub fn undo() {
  keep_draft()
  var current = copy @latest
  if @history.undo(edit current) { write(current) }
}

pub fn redo() {
  keep_draft()
  var current = copy @latest
  if @history.redo(edit current) { write(current) }
}

// Another tab has changed the plan, and an Undo here would erase its work.
fn forget() {
  drop_draft()
  @history.clear()
  @last_saved = none
}
