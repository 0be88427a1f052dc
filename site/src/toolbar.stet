// The buttons that act on the whole plan.
import icons { Icon }
import widgets/menus
import widgets/toasts
import ./examples { Example }
import ./guide
import ./replacing { replace_plan }
import ./sharing
import ./state

action start_from(example: Example) {
  skip if running

  if not await replace_plan(example.plan(), "Open the example?") { return }
  guide.start_over()
  toasts.show("{example.label} is on the plan. Undo brings back what you had.")
}

pub view Toolbar() {
  <div class="toolbar">
    <button
      class="ghost icon"
      aria-label="Undo"
      title="Undo"
      disabled={not state.can_undo}
      on.click={state.undo()}
    >
      <Icon name={icons.undo_2}/>
    </button>
    <button
      class="ghost icon"
      aria-label="Redo"
      title="Redo"
      disabled={not state.can_redo}
      on.click={state.redo()}
    >
      <Icon name={icons.redo_2}/>
    </button>
    <menus.Menu class="ghost">
      view label() { "Start from" <Icon name={icons.chevron_down}/> }
      for example in Example.all {
        <menus.MenuItem on.click={start_from(example)}>{example.label}</menus.MenuItem>
      }
    </menus.Menu>
    <button class="ghost" on.click={sharing.copy_link()}>
      <Icon name={icons.link}/> "Copy link"
    </button>
    <button class="ghost wide-only" on.click={Window.print()}>
      <Icon name={icons.printer}/> "Print"
    </button>
  </div>
}
