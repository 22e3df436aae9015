// How much drop remains, and the sum that it comes from.
import ../desk
import ../words { mm }

pub view Gauge() {
  live layout = desk.reviewed.layout
  live step = desk.survey.door.step
  live remaining = @layout.drop_remaining()

  // How much lower the ground is at the end of the ramp than at the door.
  live fall = @layout.threshold - @step - @layout.ground
  live raised = @layout.surface() - @layout.ground
  live percent = (@layout.height_lost() * 100 / max(1, @step + @fall - @raised)).clamp(0, 100)

  <div
    class="gauge"
    class.finished={desk.reviewed.is_finished()}
    class.faulty={not desk.reviewed.faults.is_empty()}
  >
    <p class="headline" role="status">
      <strong>{mm(@remaining.abs())}</strong>
      if @remaining < 0 { " below the {words.surface_name(@layout)}" } else { " left to drop" }
    </p>
    <div class="bar"><div style.width="{@percent}%"></div></div>
    <dl class="sum">
      <div><dt>"Doorstep"</dt><dd>"{@step}"</dd></div>
      <div>
        <dt>
          if @fall < 0 {
            "Ground rises by the ramp's end"
          } else {
            "Ground falls by the ramp's end"
          }
        </dt>
        <dd>
          if @fall < 0 { "− {-@fall}" } else { "+ {@fall}" }
        </dd>
      </div>
      if @layout.pad is not none {
        <div>
          if @raised < 0 {
            <dt>"Pad is below the ground there"</dt><dd>"+ {-@raised}"</dd>
          } else {
            <dt>"Pad is above the ground there"</dt><dd>"− {@raised}"</dd>
          }
        </div>
      }
      <div><dt>"Sections drop"</dt><dd>"− {@layout.height_lost()}"</dd></div>
    </dl>
  </div>
}
