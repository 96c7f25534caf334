// What these tests expect was read by hand from each run's log.
import test_tabs { css, open_tab }
import ../page_helpers { row }

with test_tabs

test "a run shows its failed attempts as well as the one that matched" {
  tab = open_tab("/")
  for name in ["Epoxy", "Light"] { tab.click(name) }
  tab.click(css(row(1198)))
  run = "article[data-id='1198']"
  expect tab.texts(css("{run} .facts")) == ["Dash · Epoxy · Light · Delivered"]
  expect tab.texts(css("{run} .attempt .when")) == ["0:32.3", "1:32.7", "1:55.8"]
  expect tab.texts(css("{run} .fate")) == [
    "Obstacle seen 2.0 s after the wheel slip",
    "Passed every step",
    "No wheel slip within 3 s of the tight turn",
  ]
}

test "either run of a pair opens both, until the dialog is closed" {
  tab = open_tab("/")
  for id in [1470, 1395] {
    tab.click(css(row(id)))
    expect tab.texts(css("dialog h3")) == ["#1470 Matched", "#1395 Ruled out"]
    if id == 1470 { tab.click("Close") } else { tab.press("escape") }
    expect tab.count(css("dialog")) == 0
  }
}

test "a run that was cut off opens by itself, with its whole log" {
  tab = open_tab("/")
  tab.click("27 too soon to tell at step 3")
  tab.click(css(row(1002)))
  expect tab.texts(css("dialog h3")) == ["#1002 Too soon to tell"]
  tab.click("The whole log: 5 events in 0:18.8")
  expect tab.texts(css(".log .when")) == ["0:06.2", "0:07.4", "0:08.4", "0:15.5", "0:17.1"]
}
