// Laying a pad at the foot, setting its level and taking it away.
import icons { Icon }
import ../desk
import ../rules/job { PadLevel }
import ./measure { Number }

fn lay_pad(level: PadLevel) { desk.change(job => job.groundworks = :pad(level)) }

pub view PadForm() {
  <h2>"At the foot"</h2>
  <div class="pad-form" tabindex="-1">
    if desk.job.pad() is some(level) {
      "Pad level"
      <Number
        label="Pad level"
        unit="mm"
        is_signed={true}
        amount={level}
        on.enter={lay_pad(value)}
      />
      <button
        class="ghost icon small"
        aria-label="Remove the pad"
        on.click={desk.change(job => job.groundworks = :allowed)}
      >
        <Icon name={icons.x}/>
      </button>
    } else {
      <button class="add" on.click={lay_pad(desk.reviewed.layout.ground)}>
        <Icon name={icons.plus}/>"Lay a pad"
      </button>
    }
  </div>
}
