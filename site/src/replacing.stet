// Putting a whole other plan in the place of the saved one. Undo doesn't outlast a reload, so she's
// asked first if there's work of her own to lose.
import widgets/dialog
import ./examples { Example }
import ./plan { Plan }
import ./state

// Returns false if she keeps her own.
pub fn replace_plan(next: Plan, question: Str) -> Bool {
  state.save_draft()
  saved = state.saved.plan
  is_her_own = saved != next and Example.all.all(it => it.plan() != saved)
  if is_her_own and not await agrees(question) { return false }
  state.save(next)
  true
}

fn agrees(question: Str) -> Bool {
  detail = "It takes the place of the plan that's saved in this browser."
  await dialog.confirm(question, detail: detail, accept: "Open it", decline: "Keep mine")
}
