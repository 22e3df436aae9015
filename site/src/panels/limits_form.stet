// The council's limits.
import icons { Icon }
import ../desk
import ../rules/limits { Band, Limits, max_bands }
import ./measure { Measure, Number }

fn amend(make_change: fn(edit Limits)) { desk.change(job => make_change(edit job.limits)) }

pub view LimitsForm(limits: Limits) {
  <p class="hint">"The starting figures are only typical. Replace them with your council's."</p>
  <h2>"Slopes"</h2>
  <p class="hint">
    "A flight is the run of sections between two landings. It has to meet one of these."
  </p>
  for index, band in limits.bands key index {
    <BandFields index={index} band={band} is_only={limits.bands.size == 1}/>
  }
  <button class="add" disabled={limits.bands.size == max_bands} on.click={amend(add_band)}>
    <Icon name={icons.plus}/>"Add a slope"
  </button>
  <h2>"Landings"</h2>
  <div class="pairs">
    <Measure
      label="Shortest landing"
      amount={limits.landing_length}
      on.enter={amend(it => it.landing_length = value)}
    />
    <Measure
      label="Turning circle"
      amount={limits.turning_circle}
      on.enter={amend(it => it.turning_circle = value)}
    />
    <Measure
      label="Most drop in a flight"
      amount={limits.flight_drop}
      on.enter={amend(it => it.flight_drop = value)}
    />
  </div>
  <h2>"From the foot to the gate"</h2>
  <div class="pairs">
    <Measure
      label="Steepest ground, 1 in"
      unit=""
      amount={limits.ground_ratio}
      on.enter={amend(it => it.ground_ratio = value)}
    />
    <Measure
      label="Narrowest path"
      amount={limits.path_width}
      on.enter={amend(it => it.path_width = value)}
    />
    <Measure
      label="Largest lip at the foot"
      amount={limits.lip}
      on.enter={amend(it => it.lip = value)}
    />
  </div>
  <h2>"Groundworks"</h2>
  <div class="pairs">
    <Measure
      label="Deepest dig"
      amount={limits.deepest_dig}
      on.enter={amend(it => it.deepest_dig = value)}
    />
    <Measure
      label="Highest fill"
      amount={limits.highest_fill}
      on.enter={amend(it => it.highest_fill = value)}
    />
  </div>
}

// The new band is a copy of the last, so that adding it allows nothing that wasn't allowed before.
fn add_band(edit limits: Limits) {
  if limits.bands.size < max_bands and limits.bands.last() is some(last) { limits.bands.push(last) }
}

view BandFields(index: Size, band: Band, is_only: Bool) {
  fn set(changed: Band) { amend(it => it.bands[index] = changed) }

  <div class="band">
    "1 in"
    <Number
      label="Ratio of slope {index + 1}"
      amount={band.ratio}
      on.enter={set(Band { ..band, ratio: value })}
    />
    "for up to"
    <Number
      label="Longest flight at slope {index + 1}"
      unit="mm"
      amount={band.longest}
      on.enter={set(Band { ..band, longest: value })}
    />
    <button
      class="ghost icon small"
      aria-label="Remove slope {index + 1}"
      disabled={is_only}
      on.click={amend(it => _ = it.bands.remove(index))}
    >
      <Icon name={icons.x}/>
    </button>
  </div>
}
