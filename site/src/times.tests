// Times are searched to the millisecond, and shown in tenths unless that would mislead.
import random
import test_tabs { css, open_tab }
import ./page_helpers { counts, download, open_logs, opened, row, save_and_open, totals }
import ./rules/log_rows { read_time }
import ./rules/samples { file_of, millisecond_file, rows_of }

with test_tabs

test "a file opens as the logger wrote it, and its reasons are in tenths" {
  reason = "Log ends 2.7 s into the 5 s after the wheel slip"
  tab = open_tab("/")
  open_logs(tab, millisecond_file())
  expect counts(tab) == ["3", "3", "3", "1"] and totals(tab) == ["1", "1", "1"]
  expect tab.texts(css(".matches .id")) == ["A-1", "B-2"]
  tab.click("Too soon to tell 1")
  expect tab.texts(css(".misses .id")) == ["C-3"] and tab.texts(css(".reason")) == [reason]
  tab.click("All runs 3")
  expect tab.texts(css("tbody td:last-child"))[2] == reason
}

test "an absence needs the log to cover it" {
  tab = open_tab("/?steps=slip-5_no-stop-2")
  open_logs(tab, millisecond_file())
  expect totals(tab) == ["3", "0", "0"]
  tab.visit("/?steps=slip-5_no-stop-4")
  open_logs(tab, millisecond_file())
  expect totals(tab) == ["1", "1", "1"] and tab.texts(css(".matches .id")) == ["B-2"]
  tab.click("Too soon to tell 1")
  expect tab.texts(css(".misses .id")) == ["C-3"]
}

// If its times were rounded to tenths, each of these runs would have another verdict.
test "a millisecond decides a verdict, and still does once the logs are saved" {
  tab = open_tab("/?steps=slip-5_no-stop-4")
  rows = rows_of("short", ["1.001,slip", "5,battery"])
    + rows_of("late stop", ["1,slip", "5.001,stop"])
    + rows_of("unsorted", ["1.002,stop", "1.001,slip", "9,delivered"])

  open_logs(tab, file_of(rows))
  for _ in 0..2 {
    expect totals(tab) == ["1", "1", "1"] and tab.texts(css(".matches .id"))[0] == "late stop"
    save_and_open(tab)
  }
}

test "an opened pair has its whole logs' times exactly, and its attempts' to the nearest tenth" {
  tab = open_tab("/")
  open_logs(tab, millisecond_file())
  tab.click(css(row(0)))
  expect tab.texts(css("dialog summary"))
    == ["The whole log: 3 events in 0:59.971", "The whole log: 3 events in 0:40.25"]
  tab.click("The whole log: 3 events in 0:59.971")
  expect tab.texts(css("{opened(0)} .log .when")) == ["0:10.012", "0:12.231", "0:15.68"]
  expect tab.texts(css(".attempt .when")) == ["0:10.0", "0:04.0"]
}

test "a gap that's under its limit is never rounded up to it" {
  tab = open_tab("/?steps=slip-5_no-stop-5")
  rows = rows_of("A", ["1,slip", "5.97,delivered"])
    + rows_of("B", ["1,slip", "5.96,battery"])
    + rows_of("C", ["1,slip", "5.949,battery"])
    + rows_of("D", ["1,slip", "5.999,stop", "60,delivered"])
    + rows_of("E", ["1,slip", "6,stop", "60,delivered"])

  open_logs(tab, file_of(rows))
  expect totals(tab) == ["0", "3", "2"]
  tab.click("All runs 5")
  expect tab.texts(css("tbody td:last-child")) == [
    "Run finished 4.97 s after the wheel slip, so its log ends before the 5 s are up",
    "Log ends 4.96 s into the 5 s after the wheel slip",
    "Log ends 4.9 s into the 5 s after the wheel slip",
    "Stop 4.999 s after the wheel slip",
    "Stop 5.0 s after the wheel slip",
  ]
}

test "the whole log shows that a slip came just too late, and its lane stays in tenths" {
  tab = open_tab("/")
  open_logs(tab, file_of(rows_of("A", ["10,turn", "13.04,slip", "59.971,delivered"])))
  tab.click("Ruled out 1")
  expect tab.texts(css(".reason")) == ["No wheel slip within 3 s of the tight turn"]
  expect tab.attribute(css(".lane .bystander"), "data-tip") == "Wheel slip at 0:13.0"
  tab.click(css(row(0)))
  expect tab.texts(css("dialog summary")) == ["The whole log: 2 events in 0:59.971"]
  tab.click(css("dialog summary"))
  expect tab.texts(css(".log .when")) == ["0:10.0", "0:13.04"]
}

test "a saved time has no needless zeros, and one in the whole log has at least one place" {
  tab = open_tab("/?steps=stop-5")
  later: List<Text> = ["10.5,slip", "59.96,stop", "3599.999,rescued"]
  open_logs(
    tab,
    file_of(rows_of("A", ["0,turn", "10.000,slip", "10.050,slip"]) + rows_of("A", later)),
  )
  expect download(tab, "Save logs").text()
    == file_of(rows_of("A", ["0,turn", "10,slip", "10.05,slip"]) + rows_of("A", later))

  tab.click(css(row(0)))
  expect tab.texts(css(".attempt .when")) == ["1:00.0"]
  tab.click("The whole log: 5 events in 59:59.999")
  expect tab.texts(css(".log .when")) == ["0:00.0", "0:10.0", "0:10.05", "0:10.5", "0:59.96"]
}

// Reads a time such as "1:02.5", which mustn't have a zero that it doesn't need.
fn read_clock(text: Str) -> Int? {
  (minutes, some(seconds)) = text.cut(':') else return none
  expect seconds.find('.') == 2 and (seconds.ends_with(".0") or not seconds.ends_with("0"))
  60_000 * (try minutes.to_int()) + (try read_time(seconds))
}

test "any time in the whole log reads back as the file had it" {
  var rng = random.new(1), times = List<Int>()
  for index in 0..200 {
    unit = [1, 10, 100, 1000][index % 4]
    times.push(unit * rng.below(86_400_000 / unit))
  }

  times.sort()
  tab = open_tab("/?steps=dock-5")
  dockings = times.map(at => "{at / 1000}.{(at % 1000).zero_pad(3)},dock")
  open_logs(tab, file_of(rows_of("A", dockings)))
  tab.click(css(row(0)))
  tab.click(css("dialog summary"))
  expect tab.texts(css(".log .when")).filter_map(it => read_clock(it)) == times
  expect read_clock(tab.texts(css("dialog summary"))[0].cut_last(' ').1 else "") == times.last()
}
