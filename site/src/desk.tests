// Saving the open job in the browser.
import json
import test_tabs { css, open_blank_tab, open_tab }
import ./examples
import ./helpers {
  earth_limits, enter, headline, is_finished, job_at, piece_names, shift_field, start_job,
}
import ./rules/helpers as yards { blank_job, down_300 }

with test_tabs

test "the job is still there after a reload" {
  tab = open_tab("/")
  tab.click("Add 1200 section")
  tab.click("Survey")
  enter(tab, "Address", " 9 Elm Close ")
  tab.reload()
  expect headline(tab) == "153 mm left to drop" and tab.is_visible("Job sheet for 9 Elm Close")
}

test "work goes on when the browser can't save" {
  tab = open_tab("/")
  tab.set_storage_full(true)
  tab.click("Add 600 section")
  tab.click("Add 600 section")
  expect headline(tab) == "153 mm left to drop"
}

test "two tabs share the job, and an undo in one doesn't erase the other's work" {
  (first, second) = (open_tab("/"), open_tab("/"))
  first.click("Add 600 section")
  second.click("Add 1200 section")
  expect piece_names(first).size == 4 and first.is_disabled("Undo")
}

test "the page says so if what was saved can't be read" {
  (key, notice) = each(
    ("job", "The saved job couldn't be read, so this is an example."),
    ("earlier", "The list of earlier jobs couldn't be read."),
  )

  too_high = json.encode(job_at("ash")).replace(`"step":300`, `"step":30000`)
  tab = open_blank_tab()
  tab.store(:local, key, each("a shopping list", "\{}", too_high))
  tab.visit("/")
  expect tab.texts(css(".unreadable")) == [notice]

  start_job(tab, :blank)
  tab.reload()
  expect tab.count(css(".unreadable")) == 0
}

test "nothing is said to be unreadable on a first visit" {
  expect open_tab("/").count(css(".unreadable")) == 0
}

test "a job from before groundworks opens with them off, and both limits at 300" {
  saved = json.encode(examples.first_job())
    .replace(`,"deepest_dig":300,"highest_fill":300`, "")
    .replace(`,"groundworks":"off"`, "")
    .replace(`"step":420`, `"step":430`)
  expect not saved.contains("dig") and not saved.contains("groundworks")

  tab = open_blank_tab()
  tab.store(:local, "job", saved)
  tab.visit("/")
  tab.click("Survey")
  expect headline(tab) == "257 mm left to drop" and not tab.is_checked("Allow groundworks")
  expect earth_limits(tab) == ["300", "300"]
}

test "a job from before there was a shift opens with 0" {
  saved = json.encode(blank_job(pieces: down_300)).replace(`,"shift":0`, "")
  expect not saved.contains("shift")

  tab = open_blank_tab()
  tab.store(:local, "job", saved)
  tab.store(:local, "earlier", "[{saved}]")
  tab.visit("/")
  expect tab.value(shift_field) == "0" and is_finished(tab) and tab.count(css(".unreadable")) == 0
}
