// A link that holds a whole plan. It's in the fragment, which a browser sends to nobody.
import browser
import codec
import json
import router
import widgets/toasts
import ./plan { Plan }
import ./replacing { replace_plan }
import ./state

const prefix = "plan="

pub action copy_link() {
  skip if running

  link = "{browser.window.location.origin}/#{prefix}{codec.base64(json.encode(state.shown))}"
  if await Clipboard.write(link) {
    toasts.show("A link to this plan has been copied.", kind: :success)
  } else {
    toasts.show("This browser wouldn't copy the link.", kind: :error)
  }
}

fn read_plan(encoded: Str) -> Plan? {
  bytes = try codec.from_base64(encoded)
  json.try_decode<Plan>(try bytes.utf8())
}

task open_link {
  restart on router.fragment()

  fragment = router.fragment()
  encoded = fragment.strip_prefix(prefix) else return
  if read_plan(encoded) is some(shared) {
    _ = await replace_plan(shared, "Open the shared plan?")
  } else {
    toasts.show("That link is damaged, so your plan is as it was.", kind: :error)
  }

  router.replace("/")
}
