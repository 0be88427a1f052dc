// The verdict, and the reasons for it.
import icons { Icon }
import ./state
import ./verdict { Finding }
import ./wording
import ./zoning

pub view Verdict() {
  live is_exempt = state.failures.is_empty()

  <section id="verdict" tabindex="-1" class="verdict" class.fails={not @is_exempt}>
    <div class="ruling" role="status">
      <Icon name={if @is_exempt { icons.circle_check } else { icons.stamp }}/>
      <div>
        if @is_exempt {
          <h2>"No permit needed"</h2>
          <p>"It passes all {state.findings.size} checks."</p>
        } else {
          <h2>"This needs a permit"</h2>
          <p>"It misses {state.failures.size} of {state.findings.size} checks."</p>
        }
      </div>
    </div>
    if not @is_exempt {
      <ul class="findings failures">
        for finding in state.failures key finding.rule { <Reason finding={finding}/> }
      </ul>
    }
  </section>
}

// On a small screen the verdict is out of sight, so this stays at the bottom of the window.
pub view VerdictStrip() {
  <button
    class="plain verdict-strip"
    class.fails={not state.failures.is_empty()}
    on.click={Window.focus("verdict")}
  >
    <strong>
      if state.failures.is_empty() { "No permit needed" } else { "Needs a permit" }
    </strong>
    <span>"See why"</span>
  </button>
}

pub view Passes() {
  live passes = state.findings.filter(it => it.passes())

  if not @passes.is_empty() {
    <section class="passed">
      <h2>"What it passes"</h2>
      <ul class="findings passes">
        for finding in @passes key finding.rule { <Reason finding={finding}/> }
      </ul>
    </section>
  }
}

view Reason(finding: Finding) {
  <li>
    <h3>{wording.title(state.shown, finding)}</h3>
    <strong>{wording.margin(finding)}</strong>
    <p>{wording.reason(state.shown, finding)}</p>
    if finding.rule == :coverage { <CoverageBar finding={finding}/> }
  </li>
}

// The bar is a little longer than the limit or the total, whichever is more.
view CoverageBar(finding: Finding) {
  already = zoning.ground_covered_already(state.shown.site)
  one_percent = F64(max(finding.measured, finding.limit)) / 90.0

  <svg class="coverage-bar" aria-hidden="true">
    <rect class="track" width="100%"/>
    <rect class="with-shed" width="{F64(finding.measured) / one_percent}%"/>
    <rect class="already" width="{F64(already) / one_percent}%"/>
    <rect class="limit" x="{F64(finding.limit) / one_percent}%" width="2"/>
  </svg>
  <div class="bar-key" aria-hidden="true">
    <span class="already">"there already"</span>
    <span class="with-shed">"added by the shed"</span>
    <span class="limit">"limit"</span>
  </div>
}
