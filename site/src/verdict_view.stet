// The verdict, and the reasons for it.
import icons { Icon }
import ./state
import ./verdict { Finding }
import ./wording
import ./zoning

pub view Verdict() {
  live needs_permit = state.ruling == :needs_permit

  <section
    id="verdict"
    tabindex="-1"
    class="verdict"
    class.fails={@needs_permit}
    class.qualified={state.ruling == :qualified}
  >
    <div class="ruling" role="status">
      match state.ruling {
        :exempt => <Icon name={icons.circle_check}/>
        :qualified => <Icon name={icons.triangle_alert}/>
        :needs_permit => <Icon name={icons.stamp}/>
      }
      <div>
        <h2>{state.ruling.heading}</h2>
        <CrossingWarning/>
        if @needs_permit {
          <p>"It misses {state.failures.size} of {state.findings.size} checks."</p>
        } else {
          <p>"It passes all {state.findings.size} checks."</p>
        }
      </div>
    </div>
    if @needs_permit {
      <ul class="findings failures">
        for finding in state.failures key finding.rule { <Reason finding={finding}/> }
      </ul>
    }
  </section>
}

view CrossingWarning() {
  sentences = wording.crossing_warnings(state.shown.site)

  if sentences.is_empty() { return }

  <ul class="warning">
    for sentence in sentences { <li>{sentence}</li> }
    <li>"Only the part inside the lot is counted."</li>
  </ul>
}

// On a small screen the verdict is out of sight, so this stays at the bottom of the window.
pub view VerdictStrip() {
  <button
    class="plain verdict-strip"
    class.fails={state.ruling == :needs_permit}
    class.qualified={state.ruling == :qualified}
    on.click={Window.focus("verdict")}
  >
    <strong>{state.ruling.brief}</strong>
    <span>"See why"</span>
  </button>
}

pub view Passes() {
  live passes = state.findings.filter(it => it.passes())

  if not @passes.is_empty() {
    <section class="passed">
      <h2>"What it passes"</h2>
      <ul class="findings passes">
        for finding in @passes key finding.rule { <Reason finding={finding}/> }
      </ul>
    </section>
  }
}

view Reason(finding: Finding) {
  <li>
    <h3>{wording.title(state.shown, finding)}</h3>
    <strong>{wording.margin(finding)}</strong>
    <p>{wording.reason(state.shown, finding)}</p>
    if finding.rule == :coverage { <CoverageBar finding={finding}/> }
  </li>
}

// The bar is a little longer than the limit or the total, whichever is more.
view CoverageBar(finding: Finding) {
  already = zoning.ground_covered_already(state.shown.site)
  one_percent = F64(max(finding.measured, finding.limit)) / 90.0

  <svg class="coverage-bar" aria-hidden="true">
    <rect class="track" width="100%"/>
    <rect class="with-shed" width="{F64(finding.measured) / one_percent}%"/>
    <rect class="already" width="{F64(already) / one_percent}%"/>
    <rect class="limit" x="{F64(finding.limit) / one_percent}%" width="2"/>
  </svg>
  <div class="bar-key" aria-hidden="true">
    <span class="already">"there already"</span>
    <span class="with-shed">"added by the shed"</span>
    <span class="limit">"limit"</span>
  </div>
}
