// A planner for wheelchair ramps that are built from stock parts.
import icons { Icon }
import site
import widgets/shortcuts { Command }
import widgets/toasts
import widgets/tooltips
import ./desk
import ./panels/checklist { Checklist }
import ./panels/controls { Controls }
import ./panels/finish_list { FinishList }
import ./panels/gauge { Gauge }
import ./panels/job_sheet { JobSheet }
import ./panels/stage { Stage }
import ./panels/toolbar { Toolbar }

// The search is several times as fast as Wasm.
const config = site.Config { wasm: ["site/src/rules/finishes"] }

type Shortcut = undo | redo

const commands = [
  Command { id: Shortcut.undo, label: "Undo", keys: "mod+z" },
  Command { id: Shortcut.redo, label: "Redo", keys: "mod+shift+z" },
]

view Page() {
  var listener = shortcuts.Listener()

  fn press(key: KeyEvent) {
    shortcut = @listener.press(key, commands) else return
    match shortcut {
      :undo => desk.undo_change()
      :redo => desk.redo_change()
    }
  }

  <div class="app" on.keydown={press(event)}>
    <header class="top">
      <h1><Icon name={icons.accessibility}/>"Ramp to the Front Door"</h1>
      <p class="tagline">
        "Snap on parts until the ramp meets the ground, or pick a way to finish."
      </p>
      <Toolbar/>
    </header>
    <main>
      if desk.is_job_unreadable {
        <Unreadable>"The saved job couldn't be read, so this is an example."</Unreadable>
      }
      if desk.is_list_unreadable {
        <Unreadable>"The list of earlier jobs couldn't be read."</Unreadable>
      }
      <div class="bench">
        <section class="controls" aria-label="Parts and measurements">
          <Controls/>
        </section>
        <section class="stage" aria-label="Drawings"><Stage/></section>
        <section class="verdict" aria-label="Checks and finishes">
          <Gauge/>
          <Checklist/>
          <FinishList/>
        </section>
      </div>
      <JobSheet/>
    </main>
    <toasts.ToastList/>
    <tooltips.Tooltips/>
  </div>
}

view Unreadable(children: view()) {
  <p class="alert warning unreadable" role="alert">children()</p>
}
