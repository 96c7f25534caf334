// An opened run's attempts and its whole log. What these tests expect was read by hand from that
// log.
import test_tabs { css, open_tab }
import ../page_helpers { open_logs, opened, row }
import ../rules/samples { file_of, rows_of }

with test_tabs

test "a run shows its failed attempts as well as the one that matched" {
  tab = open_tab("/")
  for name in ["Epoxy", "Light"] { tab.click(name) }
  tab.click(css(row(1198)))
  run = opened(1198)
  expect tab.texts(css("{run} .facts")) == ["Dash · Epoxy · Light · Delivered"]
  expect tab.texts(css("{run} .attempt .when")) == ["0:32.3", "1:32.7", "1:55.8"]
  expect tab.texts(css("{run} .fate")) == [
    "Obstacle seen 2.0 s after the wheel slip",
    "Passed every step",
    "No wheel slip within 3 s of the tight turn",
  ]
}

test "either run of a pair opens both, until the dialog is closed" {
  tab = open_tab("/")
  for id in [1470, 1395] {
    tab.click(css(row(id)))
    expect tab.texts(css("dialog h3")) == ["#1470 Matched", "#1395 Ruled out"]
    if id == 1470 { tab.click("Close") } else { tab.press("escape") }
    expect tab.count(css("dialog")) == 0
  }
}

test "a run that was cut off opens by itself, with its whole log" {
  tab = open_tab("/")
  tab.click("38 too soon to tell at step 3")
  tab.click(css(row(1002)))
  expect tab.texts(css("dialog h3")) == ["#1002 Too soon to tell"]
  tab.click("The whole log: 5 events in 0:18.8")
  expect tab.texts(css(".log .when")) == ["0:06.2", "0:07.4", "0:08.4", "0:15.5", "0:17.1"]
}

test "the whole log picks out the events that the match used" {
  tab = open_tab("/")
  tab.click(css(row(1470)))
  run = opened(1470)
  tab.click(css("{run} summary"))
  expect tab.texts(css("{run} .log li:not(:has(.faint)) .when")) == ["0:10.7", "0:11.7", "0:13.1"]
}

test "a run that's cut off during an opening absence shows that, and not that it never began" {
  never_begins = "The sequence never begins in this run."
  tab = open_tab("/?steps=no-stop-30")
  tab.click(css("[role=tab]:nth-child(2)"))
  tab.click(css(row(1002)))
  expect tab.texts(css(".fate")) == ["Log ends 18.8 s into the 30 s after the run's start"]
  expect not tab.is_visible(never_begins)

  tab.visit("/?steps=stop-5")
  tab.click(css("[role=tab]:nth-child(3)"))
  tab.click(css(".misses > li:first-of-type .run"))
  expect tab.is_visible(never_begins)
}

test "a run that's too soon to tell with no attempt waiting says when its log was cut off" {
  tab = open_tab("/")
  tab.click("13 too soon to tell at step 1")
  tab.click(css(row(1204)))
  expect tab.texts(css("dialog .facts"))[1] == "No tight turn before the log was cut off at 7.5 s."
  tab.click("Close")
  tab.click("38 too soon to tell at step 3")
  tab.click(css(row(1001)))
  expect tab.texts(css(".replayed .fate"))
    == ["Obstacle seen 1.7 s after the wheel slip, and the log was cut off at 79.0 s"]
}

test "a run shows the attempt that it's counted for, even if the same turn left another waiting" {
  tab = open_tab("/?steps=turn-5_slip-12_stop-5&only=rubber_light")
  tab.click(css(".steps > :nth-child(3) .losses > :last-child"))
  tab.click(css(row(1311)))
  waiting = "Log ends 8.9 s into the 12 s after the tight turn"
  expect tab.texts(css(".fate")) == ["No stop within 5 s of the wheel slip", waiting]
  expect tab.texts(css(".replayed .fate")) == [waiting]
}

test "of hundreds of attempts, the first and the one that's replayed are listed, and then all" {
  tab = open_tab("/?steps=slip-5_stop-1")
  tab.set_reduced_motion(true)
  slips = List.filled_by(300, i => "{i},slip")
  open_logs(tab, file_of(rows_of("A", slips + ["250.5,stop", "250.5,stop"])))
  tab.click(css(row(0)))
  expect tab.count(css("li.attempt")) == 21 and tab.texts(css(".replayed .when")) == ["4:10.0"]
  expect tab.count(css(".replayed .standing")) == 1
  tab.click("Show all 300 attempts")
  for _ in 0..3 { tab.scroll_by(css("dialog"), 0.0, 100_000.0) }
  expect tab.texts(css(".attempt .when")).last() == "4:59.0"
  expect tab.is_visible("The whole log: 302 events in 4:59.0")
}
