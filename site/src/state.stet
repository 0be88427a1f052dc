// The plan that's being worked on, which is saved in the browser.
//
// There are two versions of it: the `saved` one, and a `draft` while a number is being typed or a
// piece dragged. `shown` is the draft's plan if there is one. Each new draft is made from the saved
// version, so the values on the way leave no trace, and a draft can simply be dropped.
import storage
import extra/undo { History }
import widgets/toasts
import ./examples
import ./measures { Least, Measure }
import ./plan { Plan }
import ./revision { Revision }
import ./ruling { ruling_on }
import ./verdict

// What the text in a field comes to. Only a need may be blank.
pub type Reading = length(Int) | blank(Least) | refused(reason: Text)

// What's in the field that she's typing in. It comes and goes with the draft, so that a field never
// shows a number that isn't either being judged or marked as refused.
pub data Entry { measure: Measure, text: Text, reading: Reading }

// The browser holds only the plan, so a reload ends a row of changes.
live store = storage.slot("plan", examples.corner_lot, on.outside_change: follow_other_tab())

pub var saved = Revision(@store.value)
var draft: Revision? = none
pub live shown = @draft?.plan else @saved.plan

pub var entry: Entry? = none

// Undo never forgets a step, since the oldest may be the plan that an example replaced.
var history = History<Revision>.new(max_steps: Size.largest())

// She has changed the plan here, since it was loaded or came from another tab.
var has_changed_it = false

live has_unsaved_change = @shown != @saved.plan
pub live can_undo = @history.can_undo() or @has_unsaved_change
pub live can_redo = @history.can_redo() and not @has_unsaved_change
pub live findings = verdict.findings(@shown.site, @shown.shed)
pub live failures = @findings.filter(it => not it.passes())
pub live ruling = ruling_on(@shown.site, @shown.shed)

// The example is standing in for a plan that couldn't be read. A typed change counts at once, since
// the page would otherwise shift under the click that leaves its field.
pub live is_stand_in =
  @store.is_unreadable and not @has_changed_it and (@entry is none or not @has_unsaved_change)

// A number that's still being typed when the tab is closed or reloaded isn't lost. A phone may
// close a hidden page with no warning.
task save_on_leaving {
  loop {
    await Window.wait_for(["pagehide", "visibilitychange"])
    save_draft()
  }
}

pub fn preview(next: Plan) { @draft = Revision(next) }

pub fn preview_entry(typed: Entry) {
  @entry = typed
  @draft = match typed.reading {
    :length(length) => @saved.with_value(typed.measure, length)
    :blank(least) => @saved.with_blank(least)
    :refused(_) => none
  }
}

pub fn drop_draft() {
  @entry = none
  @draft = none
}

// Every change is saved through here, as one step to undo.
pub fn save_draft() {
  if @entry?.reading is some(:refused(reason)) { toasts.show(reason, kind: :warning) }
  @entry = none
  next = @draft.take() else return
  if next.plan == @saved.plan { return }
  @history.record(replace(edit @saved, next))
  update_store()
}

pub fn save(next: Plan) {
  preview(next)
  save_draft()
}

pub fn turn_shed() {
  save_draft()
  @draft = @saved.turned()
  save_draft()
}

pub fn undo() {
  save_draft()
  if @history.undo(edit @saved) { update_store() }
}

pub fn redo() {
  save_draft()
  if @history.redo(edit @saved) { update_store() }
}

fn update_store() {
  @has_changed_it = true
  @store.set(@saved.plan)
}

// The history goes, since an Undo here would erase the other tab's work.
fn follow_other_tab() {
  drop_draft()
  @history.clear()
  @saved = Revision(@store.value)
  @has_changed_it = false
}
