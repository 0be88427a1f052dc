import icons { Icon }
import widgets/toasts
import ./alternatives { Alternatives }
import ./elevation_view { Elevations }
import ./plan_view { PlanDrawing }
import ./questions { Questions }
import ./verdict_view { Passes, Verdict }

view Page() {
  <div class="page">
    <header class="masthead">
      <span class="emblem"><Icon name={icons.warehouse}/></span>
      <hgroup>
        <h1>"Does my shed need permission?"</h1>
        <p>"A planning guide for Marrowgate, an invented city"</p>
      </hgroup>
    </header>
    <main class="desk">
      <Questions/>
      <div class="drawings"><PlanDrawing/><Elevations/></div>
      <div class="answer"><Verdict/><Alternatives/><Passes/></div>
    </main>
    <toasts.ToastList/>
  </div>
}
