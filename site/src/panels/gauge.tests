import test_tabs { css }
import ../helpers { headline, open_job }
import ../rules/helpers as yards { blank_job, down_300 }

with test_tabs

test "a pad that's below the ground adds to the drop" {
  tab = open_job(blank_job(pieces: down_300[..2]).with_pad(-40))
  expect headline(tab) == "140 mm left to drop"
  expect tab.texts(css(".sum div")) == [
    "Doorstep 300",
    "Ground falls by the ramp's end + 0",
    "Pad is below the ground there + 40",
    "Sections drop − 200",
  ]
}
