// Sliding the ramp along the wall.
import ../desk
import ./measure { Number }

pub view ShiftForm() {
  <h2>"At the door"</h2>
  <div class="shift-form">
    "Shift along the wall"
    <Number
      label="Shift along the wall"
      unit="mm"
      is_signed={true}
      amount={desk.survey.shift}
      on.enter={desk.change(job => job.survey.shift = value)}
    />
  </div>
  <p class="hint">
    "From the middle of the door to the middle of the first piece. Plus is to the right, on the way out of the house."
  </p>
}
