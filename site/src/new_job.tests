// Which stock and limits a new job starts with.
import json
import random
import test_tabs { BrowserTab, open_tab }
import ./examples { Example }
import ./helpers {
  Timeline, accept_offer, choose_earlier, earlier_jobs, earth_limits, enter, headline, job_at,
  offered, open_file, piece_names, start_job,
}

with test_tabs

// The open job's rest landings, turning landings and first slope.
fn figures(tab: BrowserTab) -> List<Text> {
  tab.click("Depot")
  landings = ["Rest", "Turning"].map(kind => tab.value("{kind} landings in stock"))
  tab.click("Limits")
  landings + [tab.value("Ratio of slope 1")]
}

test "a new job keeps the limits and the stock, and can be undone" {
  tab = open_tab("/")
  tab.click("Depot")
  enter(tab, "Rest landings in stock", "7")
  start_job(tab, :blank)
  expect tab.value("Address") == "" and headline(tab) == "300 mm left to drop"
  tab.click("Depot")
  expect tab.value("Rest landings in stock") == "7"
  tab.click("Undo")
  expect headline(tab) == "247 mm left to drop"
}

// The depot has run out of turning landings, and the council has eased its slope.
fn look_back_at_larch_road(is_from_file: Bool) -> BrowserTab {
  tab = open_tab("/")
  tab.click("Download")
  start_job(tab, :blank)
  tab.click("Depot")
  enter(tab, "Turning landings in stock", "0")
  tab.click("Limits")
  enter(tab, "Ratio of slope 1", "15")
  if is_from_file {
    open_file(tab, tab.downloads()[0].body)
  } else {
    choose_earlier(tab, "14 Larch Road")
  }

  expect figures(tab) == ["2", "4", "12"]
  tab
}

test "a look at an old job doesn't bring its stock and limits back" {
  tab = look_back_at_larch_road(each(false, true))
  tab.reload()
  start_job(tab, :blank)
  expect figures(tab) == ["2", "0", "15"]

  tab.click("Build")
  count = offered(tab).size
  expect count > 0
  for place in 1..=count {
    accept_offer(tab, place)
    expect not piece_names(tab).any(name => name.contains("Turning"))
    tab.click("Undo")
  }
}

test "a change to an old job's depot counts for the whole depot, unless it's undone" {
  tab = look_back_at_larch_road(false)
  tab.click("Depot")
  enter(tab, "Rest landings in stock", "7")
  is_undone = each(false, true)
  if is_undone { tab.click("Undo") }
  start_job(tab, :blank)
  expect figures(tab) == if is_undone { ["2", "0", "15"] } else { ["7", "4", "15"] }
}

type Deed = start | look | open | count_rests | count_turns | set_slope | undo | redo | reload

// The figures that were on the screen when she last changed each form.
data Remembered { depot: List<Text>? = none, slope: Text? = none }

test "whatever was looked at, undone or reloaded, a new job has what was last entered" {
  set_time_limit(2m)
  var rng = random.new(each(0..8))
  tab = open_tab("/")
  var model = Timeline { now: Remembered {} }
  for turn in 0..16 {
    deed = if turn % 4 == 3 { Deed.start } else { Deed.all[rng.between(1, Deed.all.size - 1)] }
    (shown, fresh) = (figures(tab), "{20 + turn}")
    var last = copy model.now
    match deed {
      :start => {
        start_job(tab, Example.all[turn / 4])
        expect figures(tab) == (last.depot else shown[..2]) + [last.slope else shown[2]]
      }
      :look => {
        listed = earlier_jobs(tab)
        name = listed.last_where(it => listed.count(other => other == it) == 1) else continue
        choose_earlier(tab, name)
      }
      :open => {
        var job = job_at(fresh)
        (job.stock.counts[:landing(:rest)], job.limits.bands[0].ratio) = (50 + turn, 50 + turn)
        open_file(tab, json.encode(job).bytes)
      }
      :count_rests | :count_turns => {
        tab.click("Depot")
        enter(
          tab,
          "{if deed == :count_rests { "Rest" } else { "Turning" }} landings in stock",
          fresh,
        )
        last.depot = figures(tab)[..2]
      }
      :set_slope => {
        enter(tab, "Ratio of slope 1", fresh)
        last.slope = fresh
      }
      :undo => model.undo(tab)
      :redo => model.redo(tab)
      :reload => model.reload(tab)
    }

    if deed is not :undo | :redo | :reload { model.advance(last) }
  }
}

test "New job says where its stock and its limits came from" {
  (has_stock, has_limits, source) = each(
    (false, false, "the last job's stock and limits"),
    (true, false, "the stock that you last entered and the last job's limits"),
    (false, true, "the last job's stock and the limits that you last entered"),
    (true, true, "the stock and the limits that you last entered"),
  )

  tab = open_tab("/")
  tab.click("Depot")
  if has_stock { enter(tab, "Tall legs in stock", "3") }
  tab.click("Limits")
  if has_limits { tab.click("Remove slope 2") }
  start_job(tab, :blank)
  expect tab.is_visible("Started a new job, with {source}. The last job is under Earlier jobs.")
}

test "a new job has the stock from one tab and the limits from another" {
  (first, second) = (open_tab("/"), open_tab("/"))
  first.click("Depot")
  enter(first, "Turning landings in stock", "0")
  open_file(second, json.encode(job_at("ash")).bytes)
  second.click("Limits")
  enter(second, "Ratio of slope 1", "15")
  start_job(first, :blank)
  expect figures(first) == ["2", "0", "15"] and figures(second) == ["2", "0", "15"]
}

test "a tab that missed another's count of the depot doesn't lose it" {
  var counted = job_at("ash").stock
  counted.counts[:landing(:turning)] = 0
  tab = open_tab("/")
  tab.store(:local, "stock", json.encode(counted), is_heard: false)
  tab.click("Limits")
  enter(tab, "Ratio of slope 1", "15")
  start_job(tab, :blank)
  expect figures(tab) == ["2", "0", "15"]
}

test "figures that couldn't be saved are saved with the next change" {
  tab = open_tab("/")
  tab.set_storage_full(true)
  tab.click("Depot")
  enter(tab, "Turning landings in stock", "0")
  tab.click("Limits")
  enter(tab, "Ratio of slope 1", "15")
  tab.set_storage_full(false)
  open_file(tab, json.encode(job_at("ash")).bytes)
  tab.reload()
  start_job(tab, :blank)
  expect figures(tab) == ["2", "0", "15"]
}

test "the switch and the limits are saved, and a new job keeps only the limits" {
  tab = open_tab("/")
  tab.click("Limits")
  for depth in ["600", "601"] { enter(tab, "Deepest dig", depth) }
  for depth in ["0", "-1"] { enter(tab, "Highest fill", depth) }
  tab.click("Survey")
  tab.click("Allow groundworks")
  tab.reload()
  tab.click("Survey")
  expect tab.is_checked("Allow groundworks")

  start_job(tab, :blank)
  expect not tab.is_checked("Allow groundworks") and earth_limits(tab) == ["600", "0"]
}
