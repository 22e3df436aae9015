// The list of the jobs that New job and Open have replaced.
import json
import random
import test_tabs { open_tab }
import ./helpers {
  Timeline, accept_first_offer, choose_earlier, earlier_jobs, enter, headline, job_at, open_file,
  open_job, piece_names, start_job,
}

with test_tabs

test "a survey that was replaced comes back whole after a reload" {
  tab = open_tab("/")
  start_job(tab, :blank)
  enter(tab, "Address", "9 Elm Row")
  enter(tab, "Doorstep height", "450")
  tab.click("Build")
  tab.click("Rest landing, straight on")
  start_job(tab, :blank)
  tab.reload()
  expect earlier_jobs(tab) == ["9 Elm Row", "14 Larch Road"]

  choose_earlier(tab, "9 Elm Row")
  expect headline(tab) == "450 mm left to drop" and piece_names(tab).size == 1
  expect earlier_jobs(tab) == ["No address", "14 Larch Road"]
}

test "the last ten jobs are listed, from the newest" {
  tab = open_tab("/")
  tab.click("Survey")
  for number in 1..=11 {
    enter(tab, "Address", "{number}")
    start_job(tab, :blank)
  }

  expect earlier_jobs(tab) == ["11", "10", "9", "8", "7", "6", "5", "4", "3", "2"]
}

type Name = ash | elm | oak
type Act = start | open(Name) | choose(Size) | rename(Name) | undo | redo | reload
data Model { open: Text, earlier: List<Text> = [] }

fn drawn_acts(seed: Int) -> List<Act> {
  var rng = random.new(seed)
  List.filled_by(24, _ => {
    name = Name.all[rng.below(3)]
    acts: List<Act> = [
      :start,
      :open(name),
      :choose(rng.below(12)),
      :rename(name),
      :undo,
      :undo,
      :redo,
      :reload,
    ]
    acts[rng.below(acts.size)]
  })
}

fn replaced(model: Model, by: Str) -> Model {
  Model { open: by, earlier: [model.open] + model.earlier.filter(other => other != model.open) }
}

test "whatever is started, opened, chosen or undone, no job is lost or listed twice" {
  set_time_limit(2m)
  tab = open_job(job_at("first"))
  var model = Timeline { now: Model { open: "first" } }
  for act in drawn_acts(each(0..6)) + [Act.reload] {
    var next = copy model.now
    match act {
      :start => {
        start_job(tab, :blank)
        next = replaced(next, "No address")
      }
      :open(name) => {
        open_file(tab, json.encode(job_at(name.name)).bytes)
        next = replaced(next, name.name)
      }
      :choose(place) => if not next.earlier.is_empty() {
        chosen = next.earlier.remove(place % next.earlier.size)
        choose_earlier(tab, chosen)
        next = replaced(next, chosen)
      }
      :rename(name) => {
        tab.click("Survey")
        enter(tab, "Address", name.name)
        next.open = name.name
      }
      :undo => model.undo(tab)
      :redo => model.redo(tab)
      :reload => model.reload(tab)
    }

    if act is not :undo | :redo and next != model.now { model.advance(next) }
    tab.click("Survey")
    expect tab.value("Address") == model.now.open.replace("No address", "")
    expect earlier_jobs(tab) == model.now.earlier
  }
}

test "choosing from a full list drops no other job" {
  tab = open_job(job_at("0"))
  for number in 1..=10 { open_file(tab, json.encode(job_at("{number}")).bytes) }
  choose_earlier(tab, "5")
  expect earlier_jobs(tab) == ["10", "9", "8", "7", "6", "4", "3", "2", "1", "0"]
}

test "taking a finish doesn't list the job as an earlier one" {
  tab = open_tab("/")
  accept_first_offer(tab)
  expect earlier_jobs(tab) == []
}

test "a job that couldn't be put on the list isn't overwritten until it has been" {
  tab = open_job(job_at("ash"))
  tab.set_storage_full(true)
  start_job(tab, :blank)
  enter(tab, "Address", "elm")
  start_job(tab, :mill_lane)
  expect earlier_jobs(tab) == ["elm", "ash"] and tab.is_visible("Job sheet for 3 Mill Lane")

  tab.set_storage_full(false)
  if each(true, false) {
    tab.click("Long landing, turn left")
    tab.reload()
    expect earlier_jobs(tab) == ["elm", "ash"] and tab.is_visible("Job sheet for 3 Mill Lane")
  } else {
    tab.reload()
    expect earlier_jobs(tab) == [] and tab.is_visible("Job sheet for ash")
  }
}

test "two tabs share the list, and each keeps the job that the other had open" {
  first = open_job(job_at("ash"))
  second = open_tab("/")
  start_job(first, :mill_lane)
  start_job(second, :hill_view)
  expect earlier_jobs(first) == ["3 Mill Lane", "ash"] and first.is_disabled("Undo")
}

test "a tab that missed another's work doesn't lose it by starting a job" {
  tab = open_job(job_at("ash"))
  tab.store(:local, "job", json.encode(job_at("elm")), is_heard: false)
  tab.store(:local, "earlier", json.encode([job_at("ash"), job_at("oak")]), is_heard: false)
  start_job(tab, :blank)
  expect earlier_jobs(tab) == ["elm", "ash", "oak"]
  tab.click("Undo")
  expect earlier_jobs(tab) == ["ash", "oak"] and tab.is_visible("Job sheet for elm")
}
