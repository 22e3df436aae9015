// Steps and questions that the page tests share. The first job is 14 Larch Road, whose threshold is
// at level +427, since the ground at its door is at +7.
import json
import test_tabs { BrowserTab, css, open_blank_tab, open_tab, role, wait }
import ./examples { Example }
import ./rules/helpers as yards { blank_job, down_300, down_the_slope, level_job, steep_job }
import ./rules/job { Groundworks, Job }
import ./rules/parts { Piece }
import ./rules/survey { Obstacle }

pub fn open_plan() -> BrowserTab {
  tab = open_tab("/")
  tab.click("Plan")
  tab
}

// As if this job had been entered on an earlier visit.
pub fn open_job(job: Job) -> BrowserTab {
  tab = open_blank_tab()
  tab.store(:local, "job", json.encode(job))
  tab.visit("/")
  tab
}

// These jobs differ only in their addresses, so a test can know each by its name.
pub fn job_at(address: Str) -> Job { Job { ..blank_job(), address } }

// A 2 m yard that's level, and a ramp that stops 100 above it.
pub fn short_ramp(groundworks: Groundworks) -> Job {
  Job {
    ..level_job(2000, 8000, 300, 1000, 1000),
    pieces: [:landing(:rest, :straight), :section(:s2400, 200)],
    groundworks,
  }
}

// A finished job whose path is dug through a crest.
pub fn over_a_crest() -> Job {
  var job = Job { ..level_job(2000, 8000, 200, 1000, 1000), groundworks: :pad(160) }
  job.survey.ground.levels = [0, 0, 0, 240, 240, 240, 0, 0, 0]
  job.pieces = [:landing(:rest, :straight), :section(:s1200, 40)]
  job
}

// A finished job whose path runs across the fall, to one bend by the gate.
pub fn across_a_slope() -> Job {
  Job { ..steep_job(), pieces: down_the_slope, groundworks: :pad(-300) }
}

// The ground falls 1 in 50 along the house.
pub fn falling_to_the_right(pieces: [Piece]) -> Job {
  var job = blank_job(pieces: pieces)
  job.survey.ground.levels = [0, -80, -160, 0, -80, -160, 0, -80, -160]
  job
}

// A ramp that needs a shift of 100 to miss a drain.
pub fn by_a_drain() -> Job {
  var job = blank_job(pieces: down_300)
  job.survey.obstacles = [Obstacle { name: "Drain", left: 3000, near: 200, width: 500, depth: 500 }]
  job
}

// A ramp that needs a shift of −250 to be inside the fence.
pub fn by_the_right_fence() -> Job {
  blank_job(door: 7500, pieces: [Piece.landing(:turning, :left)] + down_300[1..])
}

pub const shift_field = "Shift along the wall"

// Types in a field and leaves it.
pub fn enter(tab: BrowserTab, label: Str, text: Str) {
  tab.type(label, text)
  tab.press_in(label, "enter")
}

pub fn start_job(tab: BrowserTab, example: Example) {
  tab.click("New job")
  tab.click(example.title)
}

pub fn open_file(tab: BrowserTab, bytes: [u8]) {
  tab.add_file("job.json", "application/json", bytes)
  tab.type(css("input[type=file]"), "job.json")
  wait(1s)
}

// What's listed under Earlier jobs.
pub fn earlier_jobs(tab: BrowserTab) -> List<Text> {
  tab.click("Earlier jobs")
  listed = tab.texts(role(:menuitem))
  tab.press("escape")
  listed
}

pub fn choose_earlier(tab: BrowserTab, name: Str) {
  tab.click("Earlier jobs")
  tab.click(role(:menuitem, name))
}

pub fn headline(tab: BrowserTab) -> Text { tab.texts(css(".headline")).join("") }

pub fn piece_names(tab: BrowserTab) -> List<Text> { tab.texts(css(".pieces .name")) }

pub fn problems(tab: BrowserTab) -> List<Text> { tab.texts(css(".problems li")) }

// The deepest dig and the highest fill that are allowed.
pub fn earth_limits(tab: BrowserTab) -> List<Text> {
  tab.click("Limits")
  ["Deepest dig", "Highest fill"].map(label => tab.value(label))
}

// The names of the checks whose outcome is "passes", "broken" or "waiting".
pub fn checks_that(tab: BrowserTab, outcome: Str) -> List<Text> {
  tab.texts(css(".checks .is-{outcome} span:not(.sr-only)"))
}

pub fn is_finished(tab: BrowserTab) -> Bool {
  checks_that(tab, "passes").size == 8 and tab.count(css(".done")) == 1
}

// The rows of the job sheet's "parts", "legs" or "works".
pub fn rows(tab: BrowserTab, table: Str) -> List<Text> {
  tab.texts(css(".{table} tbody tr:has(td + td)"))
}

// What each finish on offer says, once the search has caught up.
pub fn offered(tab: BrowserTab) -> List<Text> {
  wait(1s)
  tab.texts(css(".offer strong"))
}

// The first is at place 1.
pub fn accept_offer(tab: BrowserTab, place: Int) {
  wait(1s)
  tab.click(css(".offer:nth-of-type({place})"))
}

pub fn accept_first_offer(tab: BrowserTab) { accept_offer(tab, 1) }

// What a test expects the page to hold `now`, and what Undo and Redo should bring back.
pub data Timeline<T> { now: T, past: List<T> = [], future: List<T> = [] }

pub fn Timeline.advance(edit self, take next: T) {
  @past.push(replace(edit @now, next))
  @future.clear()
}

// These three take their step on the page too. Undo and Redo aren't pressed if they'd do nothing.
pub fn Timeline.undo(edit self, tab: BrowserTab) {
  previous = @past.pop() else return
  tab.click("Undo")
  @future.push(replace(edit @now, previous))
}

pub fn Timeline.redo(edit self, tab: BrowserTab) {
  next = @future.pop() else return
  tab.click("Redo")
  @past.push(replace(edit @now, next))
}

pub fn Timeline.reload(edit self, tab: BrowserTab) {
  tab.reload()
  (@past, @future) = ([], [])
}
