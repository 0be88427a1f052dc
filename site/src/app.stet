// A planning guide that says whether a shed needs a permit, and how it could do without one.
import icons { Icon }
import widgets/dialog
import widgets/shortcuts { Command }
import widgets/toasts
import ./alternatives { Alternatives }
import ./elevation_view { Elevations }
import ./needs_view { UnmetNeeds }
import ./paper_view { Measurements }
import ./plan_view { PlanDrawing }
import ./questions { Questions }
import ./rules_view { Rules }
import ./state
import ./toolbar { Toolbar }
import ./verdict_view { Passes, Verdict, VerdictStrip }

type Shortcut = undo | redo

view Page() {
  var listener = shortcuts.Listener()
  live commands = [
    Command { id: Shortcut.undo, label: "Undo", keys: "mod+z" },
    Command { id: Shortcut.redo, label: "Redo", keys: "mod+shift+z" },
  ]

  fn press(key: KeyEvent) {
    match @listener.press(key, @commands) {
      some(:undo) => state.undo()
      some(:redo) => state.redo()
      none => {}
    }
  }

  <div class="page" on.keydown={press(event)}>
    <header class="masthead">
      <span class="emblem"><Icon name={icons.warehouse}/></span>
      <hgroup>
        <h1>"Does my shed need permission?"</h1>
        <p>"A planning guide for Marrowgate, an invented city"</p>
      </hgroup>
      <Toolbar/>
    </header>
    if state.is_stand_in {
      <p class="stand-in" role="alert">
        "Your saved plan couldn't be read, so this is an example."
      </p>
    }
    <main class="desk">
      <Questions/>
      <div class="drawings"><PlanDrawing/><Elevations/></div>
      <div class="answer"><Verdict/><UnmetNeeds/><Alternatives/><Passes/></div>
      <Measurements/>
      <Rules/>
    </main>
    <VerdictStrip/>
    <dialog.ConfirmDialog/>
    <toasts.ToastList/>
  </div>
}
