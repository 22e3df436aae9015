// Takes the tenant from the gate to the door, once there's a ramp that she can use.
import ./desk
import ./drawing/journey { Journey }

// In millimetres a millisecond, which is brisker than life.
const speed = 2.2

pub live route = Journey.over(desk.survey, desk.reviewed)
pub var travelled = 0.0

pub action go() {
  restart if running

  length = @route?.length() else return
  @travelled = 0.0
  var last_frame = await Window.next_frame()
  while @travelled < length {
    now = await Window.next_frame()

    // A hidden tab gets no frames, so limit the gap.
    @travelled = min(length, @travelled + min(now - last_frame, 100.0) * speed)
    last_frame = now
  }
}

task wait_at_the_gate {
  restart on @route

  go.stop()
  @travelled = 0.0
}
