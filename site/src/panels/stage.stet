// The drawings: the plan or the model, and the side view under it.
import extra/gestures
import extra/zoomable { Zoomable }
import ../desk
import ../drawing/camera { Camera }
import ../drawing/model { Model }
import ../drawing/plan { Plan }
import ../drawing/profile { Profile }
import ../drawing/rider { Rider }
import ../ride
import ../scene

// How far the model turns each way. Any further, and the house would be edge on.
const widest_angle = 60

var shows_model = true
var angle = 28

pub fn show_plan() { @shows_model = false }

pub fn show_model() { @shows_model = true }

pub view Stage() {
  <div class="picture" id="picture">
    // The plan stays under the model, so that it keeps its zoom.
    <div class="plan-frame" class.covered={@shows_model}>
      <Zoomable label="The plan" fills={true}><Plan scene={scene.shown}/></Zoomable>
    </div>
    if @shows_model { <TurningModel/> }
    <div class="segmented switch" role="group" aria-label="Drawing">
      <button aria-pressed={not @shows_model} on.click={show_plan()}>"Plan"</button>
      <button aria-pressed={@shows_model} on.click={show_model()}>"3D"</button>
    </div>
  </div>
  <Profile scene={scene.shown}/>
}

view TurningModel() {
  live camera = Camera.at(@angle)
  var pointers = gestures.Pointers.new()

  // What has been dragged, but doesn't yet make a whole degree.
  var slack = 0.0

  fn drag(pointer: PointerEvent) {
    motion = @pointers.move(pointer) else return
    @slack += motion.dx / 4.0
    degrees = @slack.to_int_clamped(-360, 360)
    @slack -= F64(degrees)
    @angle = (@angle + degrees).clamp(-widest_angle, widest_angle)
  }

  <div class="model-frame">
    <Model
      scene={scene.shown}
      camera={@camera}
      on.pointerdown={@pointers.press(event)}
      on.pointermove={drag(event)}
      on.pointerup={@pointers.lift(event)}
      on.pointercancel={@pointers.cancel(event)}
    >
      if ride.route is some(journey) and scene.shown.reviewed == desk.reviewed {
        <Rider journey={journey} travelled={ride.travelled} camera={@camera}/>
      }
    </Model>
    <input
      type="range"
      aria-label="Turn the model"
      min={-widest_angle}
      max={widest_angle}
      value={edit @angle}
    />
  </div>
}
