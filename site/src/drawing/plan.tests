import test_tabs { css }
import ../helpers { open_plan }

with test_tabs

test "the plan shows the surveyed yard, and each piece where it stands" {
  tab = open_plan()
  expect tab.texts(css(".peg text"))
    == ["+20", "0", "−20", "−40", "−70", "−90", "−110", "−130", "−160"]
  expect tab.texts(css(".plan .obstacle")) == ["Bins", "Rose bed"]
  expect tab.texts(css(".plan .slope")) == ["level", "1:12"]
  expect tab.attribute(css(".stage .piece.landing .deck"), "d") == "M2250 0H3750V-1500H2250Z"
  expect tab.attribute(css(".stage .piece:not(.landing) .deck"), "d")
    == "M3750 -150H6150V-1350H3750Z"
  expect tab.attribute(css(".stage .gateway"), "d") == "M2500 -8000L1500 -8000"
}

test "the plan shows the turning circle and the gate's swing to scale" {
  tab = open_plan()
  expect ["cx", "cy", "r"].map(name => tab.attribute(css(".stage .turning"), name))
    == ["3000", "-750", "750"]
  expect tab.attribute(css(".stage .sweep.gate"), "d")
    == "M2500 -8000L2500 -7000A1000 1000 0 0 1 1500 -8000"
}
