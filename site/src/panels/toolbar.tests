import random
import test_tabs { BrowserTab, css, open_blank_tab, open_tab }
import ../helpers {
  accept_first_offer, accept_offer, across_a_slope, choose_earlier, earlier_jobs, enter, headline,
  offered, open_file, open_job, piece_names, start_job,
}
import ../rules/helpers as yards { blank_job }

with test_tabs

test "the job is still there after a reload" {
  tab = open_tab("/")
  tab.click("Add 1200 section")
  tab.click("Survey")
  enter(tab, "Address", " 9 Elm Close ")
  tab.reload()
  expect headline(tab) == "153 mm left to drop" and tab.is_visible("Job sheet for 9 Elm Close")
}

test "work goes on when the browser can't save" {
  tab = open_tab("/")
  tab.set_storage_full(true)
  tab.click("Add 600 section")
  tab.click("Add 600 section")
  expect headline(tab) == "153 mm left to drop"
}

test "two tabs share the job, and an undo in one doesn't erase the other's work" {
  (first, second) = (open_tab("/"), open_tab("/"))
  first.click("Add 600 section")
  second.click("Add 1200 section")
  expect piece_names(first).size == 4 and first.is_disabled("Undo")
}

test "the keys undo and redo" {
  tab = open_tab("/")
  tab.click("Add 1200 section")
  tab.press("ctrl+z")
  expect piece_names(tab).size == 2
  tab.press("ctrl+shift+z")
  expect piece_names(tab).size == 3
}

test "a new job keeps the limits and the stock, and can be undone" {
  tab = open_tab("/")
  tab.click("Depot")
  enter(tab, "Rest landings in stock", "7")
  start_job(tab, :blank)
  expect tab.value("Address") == "" and headline(tab) == "300 mm left to drop"
  tab.click("Depot")
  expect tab.value("Rest landings in stock") == "7"
  tab.click("Undo")
  expect headline(tab) == "247 mm left to drop"
}

test "every example can be finished" {
  tab = open_tab("/")
  for example in Example.all {
    start_job(tab, example)
    accept_first_offer(tab)
    expect headline(tab) == "0 mm left to drop" and tab.count(css(".standing.ready")) == 1
  }
}

test "a downloaded job opens again" {
  tab = open_tab("/")
  tab.click("Add 1200 section")
  tab.click("Download")
  [saved] = tab.downloads() else panic("there should be one download")
  expect saved.name == "14 Larch Road.json"
  start_job(tab, :mill_lane)
  open_file(tab, saved.body)
  expect headline(tab) == "153 mm left to drop"
}

test "a new job has no pad, and a downloaded one keeps its own" {
  tab = open_job(across_a_slope())
  tab.click("Download")
  start_job(tab, :larch_road)
  expect not tab.is_visible("Pad level")
  open_file(tab, tab.downloads()[0].body)
  expect tab.value("Pad level") == "-300" and headline(tab) == "0 mm left to drop"
}

test "a file that isn't a job, or is out of range, changes nothing" {
  tab = open_tab("/")
  too_high = json.encode(examples.first_job()).replace(`"step":420`, `"step":42000`)
  for text in ["", "a shopping list", "\{}", too_high] { open_file(tab, text.bytes) }
  expect tab.is_visible("That file isn't a job that was saved from this page.")
  expect tab.is_disabled("Undo")
}

test "a survey that was replaced comes back whole after a reload" {
  tab = open_tab("/")
  start_job(tab, :blank)
  enter(tab, "Address", "9 Elm Row")
  enter(tab, "Doorstep height", "450")
  tab.click("Build")
  tab.click("Rest landing, straight on")
  start_job(tab, :blank)
  tab.reload()
  expect earlier_jobs(tab) == ["9 Elm Row", "14 Larch Road"]

  choose_earlier(tab, "9 Elm Row")
  expect headline(tab) == "450 mm left to drop" and piece_names(tab).size == 1
  expect earlier_jobs(tab) == ["No address", "14 Larch Road"]
}

test "the last ten jobs are listed, from the newest" {
  tab = open_tab("/")
  tab.click("Survey")
  for number in 1..=11 {
    enter(tab, "Address", "{number}")
    start_job(tab, :blank)
  }

  expect earlier_jobs(tab) == ["11", "10", "9", "8", "7", "6", "5", "4", "3", "2"]
}

// These jobs differ only in their addresses, so that a model can know each by its name.
type Name = ash | elm | oak
type Act = start | open(Name) | choose(Size) | rename(Name) | undo | redo | reload
data Model { open: Text, earlier: List<Text> = [] }

fn job_at(address: Str) -> Job { Job { ..blank_job(), address } }

fn drawn_acts(seed: Int) -> List<Act> {
  var rng = random.new(seed)
  List.filled_by(24, _ => {
    name = Name.all[rng.below(3)]
    acts: List<Act> = [
      :start,
      :open(name),
      :choose(rng.below(12)),
      :rename(name),
      :undo,
      :undo,
      :redo,
      :reload,
    ]
    acts[rng.below(acts.size)]
  })
}

fn replaced(model: Model, by: Str) -> Model {
  Model { open: by, earlier: [model.open] + model.earlier.filter(other => other != model.open) }
}

test "whatever is started, opened, chosen or undone, no job is lost or listed twice" {
  set_time_limit(2m)
  tab = open_job(job_at("first"))
  var model = Model { open: "first" }, past = List<Model>(), future = List<Model>()
  for act in drawn_acts(each(0..6)) + [Act.reload] {
    before = copy model
    match act {
      :start => {
        start_job(tab, :blank)
        model = replaced(model, "No address")
      }
      :open(name) => {
        open_file(tab, json.encode(job_at(name.name)).bytes)
        model = replaced(model, name.name)
      }
      :choose(place) => if not model.earlier.is_empty() {
        chosen = model.earlier.remove(place % model.earlier.size)
        choose_earlier(tab, chosen)
        model = replaced(model, chosen)
      }
      :rename(name) => {
        tab.click("Survey")
        enter(tab, "Address", name.name)
        model.open = name.name
      }
      :undo => if past.pop() is some(previous) {
        tab.click("Undo")
        future.push(replace(edit model, previous))
      }
      :redo => if future.pop() is some(next) {
        tab.click("Redo")
        past.push(replace(edit model, next))
      }
      :reload => {
        tab.reload()
        (past, future) = ([], [])
      }
    }

    if act is not :undo | :redo and model != before {
      past.push(before)
      future.clear()
    }

    tab.click("Survey")
    expect tab.value("Address") == model.open.replace("No address", "")
    expect earlier_jobs(tab) == model.earlier
  }
}

test "choosing from a full list drops no other job" {
  tab = open_job(job_at("0"))
  for number in 1..=10 { open_file(tab, json.encode(job_at("{number}")).bytes) }
  choose_earlier(tab, "5")
  expect earlier_jobs(tab) == ["10", "9", "8", "7", "6", "4", "3", "2", "1", "0"]
}

test "taking a finish doesn't list the job as an earlier one" {
  tab = open_tab("/")
  accept_first_offer(tab)
  expect earlier_jobs(tab) == []
}

test "a job that couldn't be put on the list isn't overwritten until it has been" {
  tab = open_job(job_at("ash"))
  tab.set_storage_full(true)
  start_job(tab, :blank)
  enter(tab, "Address", "elm")
  start_job(tab, :mill_lane)
  expect earlier_jobs(tab) == ["elm", "ash"] and tab.is_visible("Job sheet for 3 Mill Lane")

  tab.set_storage_full(false)
  if each(true, false) {
    tab.click("Long landing, turn left")
    tab.reload()
    expect earlier_jobs(tab) == ["elm", "ash"] and tab.is_visible("Job sheet for 3 Mill Lane")
  } else {
    tab.reload()
    expect earlier_jobs(tab) == [] and tab.is_visible("Job sheet for ash")
  }
}

test "two tabs share the list, and each keeps the job that the other had open" {
  first = open_job(job_at("ash"))
  second = open_tab("/")
  start_job(first, :mill_lane)
  start_job(second, :hill_view)
  expect earlier_jobs(first) == ["3 Mill Lane", "ash"] and first.is_disabled("Undo")
}

test "a tab that missed another's work doesn't lose it by starting a job" {
  tab = open_job(job_at("ash"))
  tab.store(:local, "job", json.encode(job_at("elm")), is_heard: false)
  tab.store(:local, "earlier", json.encode([job_at("ash"), job_at("oak")]), is_heard: false)
  start_job(tab, :blank)
  expect earlier_jobs(tab) == ["elm", "ash", "oak"]
  tab.click("Undo")
  expect earlier_jobs(tab) == ["ash", "oak"] and tab.is_visible("Job sheet for elm")
}

test "the page says so if what was saved can't be read" {
  (key, notice) = each(
    ("job", "The saved job couldn't be read, so this is an example."),
    ("earlier", "The list of earlier jobs couldn't be read."),
  )

  too_high = json.encode(job_at("ash")).replace(`"step":300`, `"step":30000`)
  tab = open_blank_tab()
  tab.store(:local, key, each("a shopping list", "\{}", too_high))
  tab.visit("/")
  expect tab.texts(css(".unreadable")) == [notice]

  start_job(tab, :blank)
  tab.reload()
  expect tab.count(css(".unreadable")) == 0
}

test "nothing is said to be unreadable on a first visit" {
  expect open_tab("/").count(css(".unreadable")) == 0
}

// The open job's rest landings, turning landings and first slope.
fn figures(tab: BrowserTab) -> List<Text> {
  tab.click("Depot")
  landings = ["Rest", "Turning"].map(kind => tab.value("{kind} landings in stock"))
  tab.click("Limits")
  landings + [tab.value("Ratio of slope 1")]
}

// The depot has run out of turning landings, and the council has eased its slope.
fn look_back_at_larch_road(is_from_file: Bool) -> BrowserTab {
  tab = open_tab("/")
  tab.click("Download")
  start_job(tab, :blank)
  tab.click("Depot")
  enter(tab, "Turning landings in stock", "0")
  tab.click("Limits")
  enter(tab, "Ratio of slope 1", "15")
  if is_from_file {
    open_file(tab, tab.downloads()[0].body)
  } else {
    choose_earlier(tab, "14 Larch Road")
  }

  expect figures(tab) == ["2", "4", "12"]
  tab
}

test "a look at an old job doesn't bring its stock and limits back" {
  tab = look_back_at_larch_road(each(false, true))
  tab.reload()
  start_job(tab, :blank)
  expect figures(tab) == ["2", "0", "15"]

  tab.click("Build")
  count = offered(tab).size
  expect count > 0
  for place in 1..=count {
    accept_offer(tab, place)
    expect not piece_names(tab).any(name => name.contains("Turning"))
    tab.click("Undo")
  }
}

test "a change to an old job's depot counts for the whole depot, unless it's undone" {
  tab = look_back_at_larch_road(false)
  tab.click("Depot")
  enter(tab, "Rest landings in stock", "7")
  is_undone = each(false, true)
  if is_undone { tab.click("Undo") }
  start_job(tab, :blank)
  expect figures(tab) == if is_undone { ["2", "0", "15"] } else { ["7", "4", "15"] }
}

type Deed = start | look | open | count_rests | count_turns | set_slope | undo | redo | reload

// The figures that were on the screen when she last changed each form.
data Remembered { depot: List<Text>? = none, slope: Text? = none }

test "whatever was looked at, undone or reloaded, a new job has what was last entered" {
  set_time_limit(2m)
  var rng = random.new(each(0..8))
  tab = open_tab("/")
  var last = Remembered {}, past = List<Remembered>(), future = List<Remembered>()
  for turn in 0..16 {
    deed = if turn % 4 == 3 { Deed.start } else { Deed.all[rng.between(1, Deed.all.size - 1)] }
    (before, shown, fresh) = (copy last, figures(tab), "{20 + turn}")
    match deed {
      :start => {
        start_job(tab, Example.all[turn / 4])
        expect figures(tab) == (last.depot else shown[..2]) + [last.slope else shown[2]]
      }
      :look => {
        listed = earlier_jobs(tab)
        name = listed.last_where(it => listed.count(other => other == it) == 1) else continue
        choose_earlier(tab, name)
      }
      :open => {
        var job = job_at(fresh)
        (job.stock.counts[:landing(:rest)], job.limits.bands[0].ratio) = (50 + turn, 50 + turn)
        open_file(tab, json.encode(job).bytes)
      }
      :count_rests | :count_turns => {
        tab.click("Depot")
        enter(
          tab,
          "{if deed == :count_rests { "Rest" } else { "Turning" }} landings in stock",
          fresh,
        )
        last.depot = figures(tab)[..2]
      }
      :set_slope => {
        enter(tab, "Ratio of slope 1", fresh)
        last.slope = fresh
      }
      :undo => if past.pop() is some(previous) {
        tab.click("Undo")
        future.push(replace(edit last, previous))
      }
      :redo => if future.pop() is some(next) {
        tab.click("Redo")
        past.push(replace(edit last, next))
      }
      :reload => {
        tab.reload()
        (past, future) = ([], [])
      }
    }

    if deed is not :undo | :redo | :reload {
      past.push(before)
      future.clear()
    }
  }
}

test "New job says where its stock and its limits came from" {
  (has_stock, has_limits, source) = each(
    (false, false, "the last job's stock and limits"),
    (true, false, "the stock that you last entered and the last job's limits"),
    (false, true, "the last job's stock and the limits that you last entered"),
    (true, true, "the stock and the limits that you last entered"),
  )

  tab = open_tab("/")
  tab.click("Depot")
  if has_stock { enter(tab, "Tall legs in stock", "3") }
  tab.click("Limits")
  if has_limits { tab.click("Remove slope 2") }
  start_job(tab, :blank)
  expect tab.is_visible("Started a new job, with {source}. The last job is under Earlier jobs.")
}

test "a new job has the stock from one tab and the limits from another" {
  (first, second) = (open_tab("/"), open_tab("/"))
  first.click("Depot")
  enter(first, "Turning landings in stock", "0")
  open_file(second, json.encode(job_at("ash")).bytes)
  second.click("Limits")
  enter(second, "Ratio of slope 1", "15")
  start_job(first, :blank)
  expect figures(first) == ["2", "0", "15"] and figures(second) == ["2", "0", "15"]
}

test "a tab that missed another's count of the depot doesn't lose it" {
  var counted = job_at("ash").stock
  counted.counts[:landing(:turning)] = 0
  tab = open_tab("/")
  tab.store(:local, "stock", json.encode(counted), is_heard: false)
  tab.click("Limits")
  enter(tab, "Ratio of slope 1", "15")
  start_job(tab, :blank)
  expect figures(tab) == ["2", "0", "15"]
}

test "figures that couldn't be saved are saved with the next change" {
  tab = open_tab("/")
  tab.set_storage_full(true)
  tab.click("Depot")
  enter(tab, "Turning landings in stock", "0")
  tab.click("Limits")
  enter(tab, "Ratio of slope 1", "15")
  tab.set_storage_full(false)
  open_file(tab, json.encode(job_at("ash")).bytes)
  tab.reload()
  start_job(tab, :blank)
  expect figures(tab) == ["2", "0", "15"]
}
