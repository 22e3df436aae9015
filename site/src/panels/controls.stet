// The panel beside the drawings, which has a tab for building and one for each thing that's
// entered.
import widgets/tabs
import ../desk
import ../scene
import ./depot_form { DepotForm }
import ./limits_form { LimitsForm }
import ./pad_form { PadForm }
import ./piece_list { PieceList }
import ./shift_form { ShiftForm }
import ./stage
import ./survey_form { SurveyForm }
import ./tray { Tray }

pub table Step | label: Str {
  survey       | "Survey"
  limits       | "Limits"
  depot        | "Depot"
  build        | "Build"
}

var step = Step.build

pub fn show(chosen: Step) {
  @step = chosen

  // The tray's buttons go away with its tab.
  scene.end_preview()

  // The survey's fields are laid out as the plan is, and only the plan shows the levels.
  if chosen == :survey { stage.show_plan() }
}

pub view Controls() {
  <tabs.Tabs
    id="steps"
    aria-label="Steps"
    items={Step.all}
    selected={@step}
    on.select={show(value)}
  >
    view label(tab) { {tab.label} }
  </tabs.Tabs>
  <tabs.Panel id="steps" key={@step} class="step">
    match @step {
      :survey => <SurveyForm/>
      :limits => <LimitsForm limits={desk.limits}/>
      :depot => <DepotForm/>
      :build => {
        <Tray/>
        <ShiftForm/>
        <PieceList/>
        if desk.job.groundworks != :off { <PadForm/> }
      }
    }
  </tabs.Panel>
}
