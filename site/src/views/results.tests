// The runs in these tests were found by a separate brute-force search, and read by hand.
import test_tabs { BrowserTab, css, open_tab }
import ../page_helpers { row }

with test_tabs

fn middle(tab: BrowserTab, target: Str) -> F64 {
  box = tab.bounding_box(target)
  box.x + box.width / 2.0
}

// Reads an element's time off the first axis, in tenths of a second, as a person would.
fn time_of(tab: BrowserTab, selector: Str) -> F64 {
  zero = middle(tab, css(".axis span", text: "0"))
  ten_seconds = middle(tab, css(".axis span", text: "+10 s")) - zero
  (100.0 * (middle(tab, css(selector)) - zero) / ten_seconds).round()
}

test "a match's lane has its events where the axis says" {
  tab = open_tab("/")
  lane = "{row(1035)} .lane"
  expect tab.attribute(css(lane), "aria-label")
    == "Tight turn at 0:47.5. Wheel slip at 0:50.4. Stop at 0:52.4. Passed every step."
  expect time_of(tab, "{lane} .used .kind-turn") == 0.0
  expect time_of(tab, "{lane} .bystander .kind-shift") == 6.0
  expect time_of(tab, "{lane} .used .kind-slip") == 29.0
  expect time_of(tab, "{lane} .bystander .kind-slip") == 37.0
  expect time_of(tab, "{lane} .used .kind-stop") == 49.0
  expect tab.count(css("{lane} .mark")) == 5
}
