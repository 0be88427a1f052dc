// A link that holds a whole plan. It's in the fragment, which a browser sends to nobody.
import browser
import codec
import json
import router
import widgets/dialog
import widgets/toasts
import ./examples { Example }
import ./plan { Plan }
import ./state

const prefix = "plan="

pub action copy_link() {
  skip if running

  link = "{browser.window.location.origin}/#{prefix}{codec.base64(json.encode(state.shown))}"
  if await Clipboard.write(link) {
    toasts.show("A link to this plan has been copied.", kind: :success)
  } else {
    toasts.show("This browser wouldn't copy the link.", kind: :error)
  }
}

fn read_plan(encoded: Str) -> Plan? {
  bytes = try codec.from_base64(encoded)
  json.try_decode<Plan>(try bytes.utf8())
}

task open_link {
  restart on router.fragment()

  fragment = router.fragment()
  encoded = fragment.strip_prefix(prefix) else return
  if read_plan(encoded) is some(shared) {
    if await may_replace_with(shared) { state.save(shared) }
  } else {
    toasts.show("That link is damaged, so your plan is as it was.", kind: :error)
  }

  router.replace("/")
}

// She's only asked if there's work of her own to lose.
fn may_replace_with(shared: Plan) -> Bool {
  if shared == state.shown or Example.all.any(it => it.plan() == state.shown) { return true }
  detail = "It takes the place of the plan that's saved in this browser."
  await dialog.confirm(
    "Open the shared plan?",
    detail: detail,
    accept: "Open it",
    decline: "Keep mine",
  )
}
