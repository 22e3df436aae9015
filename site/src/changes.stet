// What accepting a finish would change in the job, and how its card says so.
import ./rules/finish { Finish }
import ./rules/job { Job, PadLevel }
import ./rules/parts { total_length }
import ./words

// The last `count` of the job's pieces, which come after the `kept` ones.
data TakenOff { kept: Size, count: Int }

type RampChange =
  | same
  | regraded
  | trimmed(TakenOff)
  | extended(count: Int, length: Int, taken_off: TakenOff?)

type PadChange = same | laid | moved | removed

pub type Changes { ramp: RampChange, pad: PadChange }

pub fn Changes.of(finish: Finish, job: Job) -> Changes {
  Changes { ramp: ramp_change(finish, job), pad: pad_change(job.pad(), finish.pad) }
}

// A piece whose drop changes isn't kept, so it counts as taken off and added again.
fn ramp_change(finish: Finish, job: Job) -> RampChange {
  added = finish.pieces[finish.kept..]
  taken_off = TakenOff { kept: finish.kept, count: job.pieces.size - finish.kept }
  match (not added.is_empty(), taken_off.count > 0, finish.only_regrades(job.pieces)) {
    (false, false, _) => :same
    (false, true, _) => :trimmed(taken_off)
    (true, false, _) => :extended(added.size, total_length(added), none)
    (true, true, false) => :extended(added.size, total_length(added), taken_off)
    (true, true, true) => :regraded
  }
}

fn pad_change(before: PadLevel?, after: PadLevel?) -> PadChange {
  match (before, after) {
    (none, none) => :same
    (none, some(_)) => :laid
    (some(_), none) => :removed
    (some(was), some(level)) => if level == was { :same } else { :moved }
  }
}

pub fn Changes.title(self) -> Text {
  match (@ramp, pad_work(@pad)) {
    // This job is finished already, and so isn't offered anything.
    (:same, none) => "Change nothing"
    (:same, some(work)) => "Just {work}"
    (:regraded, none) => "Just reset the legs"
    (:regraded, some(work)) => "Reset the legs, and {work}"
    (:trimmed(spare), none) => "Just take off {spare.name()}"
    (:trimmed(spare), some(work)) => "Take off {spare.name()}, and {work}"
    (:extended(count, length, _), _) =>
      "Add {count.with_noun("piece", "pieces")}, {words.metres(length)}"
  }
}

pub fn Changes.note(self) -> Text? {
  if @ramp is :trimmed(_) { "Nothing is added to the ramp" } else { none }
}

pub fn Changes.warnings(self) -> List<Text> {
  var warnings = List<Text>()
  if @ramp is :extended(_, _, some(taken_off)) {
    warnings.push("Takes off {taken_off.name()} first")
  }

  if pad_warning(@pad) is some(warning) { warnings.push(warning) }
  warnings
}

table pad_work(change: PadChange) -> Str? {
  :same    => none
  :laid    => "lay a pad"
  :moved   => "change the pad's level"
  :removed => "remove the pad"
}

table pad_warning(change: PadChange) -> Str? {
  :same or :laid => none
  :moved         => "Replaces your pad"
  :removed       => "Removes your pad"
}

fn TakenOff.name(self) -> Text {
  if @count == 1 { "piece {@kept + 1}" } else { "pieces {@kept + 1} to {@kept + @count}" }
}
