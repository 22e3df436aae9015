// Planning a pad and a path on the page.
import json
import test_tabs { BrowserTab, open_blank_tab, open_tab }
import ./examples
import ./helpers { enter, headline }

with test_tabs

fn earth_limits(tab: BrowserTab) -> List<Text> {
  tab.click("Limits")
  ["Deepest dig", "Highest fill"].map(label => tab.value(label))
}

test "a job from before groundworks opens with them off, and both limits at 300" {
  saved = json.encode(examples.first_job())
    .replace(`,"deepest_dig":300,"highest_fill":300`, "")
    .replace(`,"groundworks":"off"`, "")
    .replace(`"step":420`, `"step":430`)
  expect not saved.contains("dig") and not saved.contains("groundworks")

  tab = open_blank_tab()
  tab.store(:local, "job", saved)
  tab.visit("/")
  tab.click("Survey")
  expect headline(tab) == "257 mm left to drop" and not tab.is_checked("Allow groundworks")
  expect earth_limits(tab) == ["300", "300"]
}

test "the switch and the limits are saved, and a new job keeps only the limits" {
  tab = open_tab("/")
  tab.click("Limits")
  for depth in ["600", "601"] { enter(tab, "Deepest dig", depth) }
  for depth in ["0", "-1"] { enter(tab, "Highest fill", depth) }
  tab.click("Survey")
  tab.click("Allow groundworks")
  tab.reload()
  tab.click("Survey")
  expect tab.is_checked("Allow groundworks")

  tab.click("New job")
  tab.click("A blank survey")
  expect not tab.is_checked("Allow groundworks") and earth_limits(tab) == ["600", "0"]
}
