// Steps and questions that the page tests share. The first job is 14 Larch Road, whose threshold is
// at level +427, since the ground at its door is at +7.
import json
import test_tabs { BrowserTab, css, open_blank_tab, open_tab, wait }
import ./rules/job { Job }

pub fn open_plan() -> BrowserTab {
  tab = open_tab("/")
  tab.click("Plan")
  tab
}

// As if this job had been entered on an earlier visit.
pub fn open_job(job: Job) -> BrowserTab {
  tab = open_blank_tab()
  tab.store(:local, "job", json.encode(job))
  tab.visit("/")
  tab
}

// Types in a field and leaves it.
pub fn enter(tab: BrowserTab, label: Str, text: Str) {
  tab.type(label, text)
  tab.press_in(label, "enter")
}

pub fn headline(tab: BrowserTab) -> Text { tab.texts(css(".headline")).join("") }

pub fn piece_names(tab: BrowserTab) -> List<Text> { tab.texts(css(".pieces .name")) }

pub fn problems(tab: BrowserTab) -> List<Text> { tab.texts(css(".problems li")) }

// The names of the checks whose outcome is "passes", "broken" or "waiting".
pub fn checks_that(tab: BrowserTab, outcome: Str) -> List<Text> {
  tab.texts(css(".checks .is-{outcome} span:not(.sr-only)"))
}

// What each finish on offer says, once the search has caught up.
pub fn offered(tab: BrowserTab) -> List<Text> {
  wait(1s)
  tab.texts(css(".offer strong"))
}

pub fn accept_first_offer(tab: BrowserTab) {
  wait(1s)
  tab.click(css(".offer:first-of-type"))
}
