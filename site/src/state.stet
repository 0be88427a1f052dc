// The plan that's being worked on, which is saved in the browser.
import storage
import ./examples
import ./verdict

live store = storage.slot("plan", examples.corner_lot)

pub live shown = @store.value
pub live findings = verdict.findings(@shown.site, @shown.shed)
pub live failures = @findings.filter(it => not it.passes())
