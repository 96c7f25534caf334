// Files that are timed to the millisecond. The first four tests have the owner's cases and figures.
import test_tabs { css, open_tab }
import ./page_helpers { counts, faults, open_logs, opened, row, save_and_open, scrub_to, totals }
import ./rules/samples { file_of, millisecond_file, rows_of }

with test_tabs

test "a file opens as the logger wrote it, and its reasons are in tenths" {
  reason = "Log ends 2.7 s into the 5 s after the wheel slip"
  tab = open_tab("/")
  open_logs(tab, millisecond_file())
  expect counts(tab) == ["3", "3", "3", "1"] and totals(tab) == ["1", "1", "1"]
  expect tab.texts(css(".matches .id")) == ["A-1", "B-2"]
  tab.click("Too soon to tell 1")
  expect tab.texts(css(".misses .id")) == ["C-3"] and tab.texts(css(".reason")) == [reason]
  tab.click("All runs 3")
  expect tab.texts(css("tbody td:last-child"))[2] == reason
}

test "an opened pair has its whole logs' times exactly, and its attempts' to the nearest tenth" {
  tab = open_tab("/")
  open_logs(tab, millisecond_file())
  tab.click(css(row(0)))
  expect tab.texts(css("dialog summary"))
    == ["The whole log: 3 events in 0:59.971", "The whole log: 3 events in 0:40.25"]
  tab.click("The whole log: 3 events in 0:59.971")
  expect tab.texts(css("{opened(0)} .log .when")) == ["0:10.012", "0:12.231", "0:15.68"]
  expect tab.texts(css(".attempt .when")) == ["0:10.0", "0:04.0"]
}

test "an absence needs the log to cover it" {
  tab = open_tab("/?steps=slip-5_no-stop-2")
  open_logs(tab, millisecond_file())
  expect totals(tab) == ["3", "0", "0"]
  tab.visit("/?steps=slip-5_no-stop-4")
  open_logs(tab, millisecond_file())
  expect totals(tab) == ["1", "1", "1"] and tab.texts(css(".matches .id")) == ["B-2"]
  tab.click("Too soon to tell 1")
  expect tab.texts(css(".misses .id")) == ["C-3"]
}

test "only zeros may follow the third place, and no time may be past 86,400" {
  rule = "isn't seconds from 0 to 86,400, "
    + "with up to three places after the point, and only zeros after those."
  tab = open_tab("/")
  open_logs(tab, millisecond_file().replace("15.68", "15.6800").replace("59.971", "86400.000"))
  expect totals(tab) == ["1", "1", "1"]
  open_logs(tab, millisecond_file().replace("15.68", "15.6804").replace("59.971", "86400.5"))
  expect faults(tab) == ["Line 4: The time “15.6804” {rule}", "Line 5: The time “86400.5” {rule}"]
}

// If its times were rounded to tenths, each of these runs would have another verdict.
test "a millisecond decides a verdict, and still does once the logs are saved" {
  tab = open_tab("/?steps=slip-5_no-stop-4")
  rows = rows_of("short", ["1.001,slip", "5,battery"])
    + rows_of("late stop", ["1,slip", "5.001,stop"])
    + rows_of("unsorted", ["1.002,stop", "1.001,slip", "9,delivered"])

  open_logs(tab, file_of(rows))
  for _ in 0..2 {
    expect totals(tab) == ["1", "1", "1"] and tab.texts(css(".matches .id"))[0] == "late stop"
    save_and_open(tab)
  }
}

test "the replay moves in tenths, and shows a stop once it has happened" {
  tab = open_tab("/")
  tab.set_reduced_motion(true)
  open_logs(tab, millisecond_file())
  tab.click(css(row(0)))

  // A-1 stops 5.668 s after its turn.
  scrub_to(tab, 5600)
  expect tab.texts(css(".now")) == ["+5.6 s"] and tab.texts(css("figcaption"))[0] == "Driving"
  tab.press_in("Time in the replay", "right")
  expect tab.texts(css(".now")) == ["+5.7 s"]
  expect tab.texts(css("figcaption"))[0] == "Standing still"
}
