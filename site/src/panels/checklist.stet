// How the ramp stands against each kind of limit.
import icons { Icon }
import ../checks { Check }
import ../desk

pub view Checklist() {
  live problems = desk.reviewed.faults.map(fault => checks.explain(fault, desk.job))

  <ul class="checks" aria-label="Checks">
    for check in Check.all {
      outcome = checks.outcome(check, desk.reviewed)
      <li class="is-{outcome.name}">
        match outcome {
          :passes => <Icon name={icons.circle_check}/>
          :broken => <Icon name={icons.circle_x}/>
          :waiting => <Icon name={icons.circle_dashed}/>
        }
        <span>{check.label}</span>
        <span class="sr-only">": {outcome.label}"</span>
      </li>
    }
  </ul>
  <ul class="problems" aria-label="Problems" aria-live="polite">
    for i, problem in @problems key i { <li>{problem}</li> }
  </ul>
}
