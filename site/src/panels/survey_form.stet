// What the surveyor measures on site.
import icons { Icon }
import ../desk
import ../rules/survey { Door, Gate, Obstacle, Survey }
import ./measure { Measure, Number }

const peg_rows = ["House", "Middle", "Street"]
const peg_columns = ["left", "centre", "right"]

fn amend(make_change: fn(edit Survey)) { desk.change(job => make_change(edit job.survey)) }

pub view SurveyForm() {
  <label class="address">
    "Address"
    <input
      maxlength="80"
      value={desk.job.address}
      on.change={desk.change(job => job.address = value.trim())}
    />
  </label>
  <p class="hint">
    "Left and right are as you see them from the doorway, looking out. Measure to the middle of the door and the gate."
  </p>
  <DoorFields door={desk.survey.door}/>
  <h2>"Yard"</h2>
  <div class="pairs">
    <Measure
      label="Width"
      amount={desk.survey.ground.width}
      on.enter={amend(it => it.ground.width = value)}
    />
    <Measure
      label="House to street"
      amount={desk.survey.ground.depth}
      on.enter={amend(it => it.ground.depth = value)}
    />
  </div>
  <Levels/>
  <GateFields gate={desk.survey.gate}/>
  <h2>"Groundworks"</h2>
  <p class="hint">
    "On steep ground, a crew can level a pad at the foot and lay a path to the gate."
  </p>
  <label>
    <input
      type="checkbox"
      role="switch"
      checked={desk.job.groundworks != :off}
      on.change={desk.change(job => job.groundworks = if checked { :allowed } else { :off })}
    />
    "Allow groundworks"
  </label>
  <h2>"Keep clear"</h2>
  for index, obstacle in desk.survey.obstacles key index {
    <ObstacleFields index={index} obstacle={obstacle}/>
  }
  <button class="add" on.click={amend(it => it.obstacles.push(new_obstacle(it)))}>
    <Icon name={icons.plus}/>"Add a drain, bin or bed"
  </button>
}

view DoorFields(door: Door) {
  <h2>"Door"</h2>
  <div class="pairs">
    <Measure
      label="Doorstep height"
      amount={door.step}
      on.enter={amend(it => it.door.step = value)}
    />
    <Measure label="Door width" amount={door.width} on.enter={amend(it => it.door.width = value)}/>
    <Measure
      label="Door from left fence"
      amount={door.centre}
      on.enter={amend(it => it.door.centre = value)}
    />
    <label>
      "Hinges"
      <select value={door.hinge} on.change={amend(it => it.door.hinge = value)}>
        <option value="left">"On the left"</option>
        <option value="right">"On the right"</option>
      </select>
    </label>
    <label class="whole">
      "Door opens"
      <select value={door.swing} on.change={amend(it => it.door.swing = value)}>
        <option value="inward">"Into the house"</option>
        <option value="outward">"Out over the landing"</option>
      </select>
    </label>
  </div>
}

// The fields are laid out as the pegs are on the plan, with the street at the top.
view Levels() {
  <h2>"Ground levels"</h2>
  <p class="hint">"In mm, from any datum. Lower ground has a smaller number."</p>
  <div class="levels">
    for row in reverse 0..3 {
      <span>{peg_rows[row]}</span>
      for column in 0..3 {
        peg = row * 3 + column
        <Number
          label="Level: {peg_rows[row]}, {peg_columns[column]}"
          is_signed={true}
          amount={desk.survey.ground.levels[peg]}
          on.enter={amend(it => it.ground.levels[peg] = value)}
        />
      }
    }
  </div>
}

view GateFields(gate: Gate) {
  <h2>"Gate"</h2>
  <div class="pairs">
    <label>
      "Gate is in the"
      <select value={gate.fence} on.change={amend(it => it.gate.fence = value)}>
        <option value="street">"Street fence"</option>
        <option value="left">"Left fence"</option>
        <option value="right">"Right fence"</option>
      </select>
    </label>
    <Measure label="Gate width" amount={gate.width} on.enter={amend(it => it.gate.width = value)}/>
    <Measure
      label={if gate.fence == :street { "Gate from left fence" } else { "Gate from house" }}
      amount={gate.centre}
      on.enter={amend(it => it.gate.centre = value)}
    />
    <label>
      "Gate opens"
      <select value={gate.swing} on.change={amend(it => it.gate.swing = value)}>
        <option value="inward">"Into the yard"</option>
        <option value="outward">"Outward"</option>
      </select>
    </label>
  </div>
}

fn new_obstacle(survey: Survey) -> Obstacle {
  middle = survey.ground.area().centre()
  Obstacle { name: "Drain", left: middle.x - 300, near: middle.y - 300, width: 600, depth: 600 }
}

view ObstacleFields(index: Size, obstacle: Obstacle) {
  fn set(changed: Obstacle) { amend(it => it.obstacles[index] = changed) }

  <div class="pairs obstacle" role="group" aria-label={obstacle.name}>
    <div class="whole">
      <input
        aria-label="Name of obstacle {index + 1}"
        maxlength="30"
        value={obstacle.name}
        on.change={set(Obstacle { ..obstacle, name: value })}
      />
      <button
        class="ghost icon"
        aria-label="Remove obstacle {index + 1}"
        on.click={amend(it => _ = it.obstacles.remove(index))}
      >
        <Icon name={icons.x}/>
      </button>
    </div>
    <Measure
      label="From left fence"
      amount={obstacle.left}
      on.enter={set(Obstacle { ..obstacle, left: value })}
    />
    <Measure
      label="From house"
      amount={obstacle.near}
      on.enter={set(Obstacle { ..obstacle, near: value })}
    />
    <Measure
      label="Across"
      amount={obstacle.width}
      on.enter={set(Obstacle { ..obstacle, width: value })}
    />
    <Measure
      label="Front to back"
      amount={obstacle.depth}
      on.enter={set(Obstacle { ..obstacle, depth: value })}
    />
  </div>
}
