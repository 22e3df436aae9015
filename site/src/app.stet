// A planner for wheelchair ramps that are built from stock parts.
import icons { Icon }
import extra/zoomable { Zoomable }
import widgets/toasts
import widgets/tooltips
import ./desk
import ./drawing/plan { Plan }
import ./drawing/profile { Profile }
import ./panels/checklist { Checklist }
import ./panels/controls { Controls }
import ./panels/finish_list { FinishList }
import ./panels/gauge { Gauge }
import ./panels/job_sheet { JobSheet }
import ./scene

view Page() {
  <div class="app">
    <header class="top">
      <h1><Icon name={icons.accessibility}/>"Ramp to the Front Door"</h1>
      <div class="tools">
        <button
          class="ghost icon"
          aria-label="Undo"
          data-tip="Undo"
          disabled={not desk.can_undo}
          on.click={desk.undo_change()}
        >
          <Icon name={icons.undo_2}/>
        </button>
        <button
          class="ghost icon"
          aria-label="Redo"
          data-tip="Redo"
          disabled={not desk.can_redo}
          on.click={desk.redo_change()}
        >
          <Icon name={icons.redo_2}/>
        </button>
      </div>
    </header>
    <main>
      <div class="bench">
        <section class="controls" aria-label="Parts and measurements">
          <Controls/>
        </section>
        <section class="stage" aria-label="Drawings">
          <div class="picture">
            <Zoomable label="The plan" fills={true}>
              <Plan scene={scene.shown}/>
            </Zoomable>
          </div>
          <Profile scene={scene.shown}/>
        </section>
        <section class="verdict" aria-label="Checks and finishes">
          <Gauge/>
          <Checklist/>
          <FinishList/>
        </section>
      </div>
      <JobSheet/>
    </main>
    <toasts.ToastList/>
    <tooltips.Tooltips/>
  </div>
}
