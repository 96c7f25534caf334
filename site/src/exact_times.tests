// Where a time is given exactly, and not in tenths. The first two tests have the owner's cases.
import random
import test_tabs { css, open_tab }
import ./page_helpers { open_logs, row, totals }
import ./rules/log_rows { read_time }
import ./rules/samples { file_of, rows_of }

with test_tabs

test "a gap that's under its limit is never rounded up to it" {
  tab = open_tab("/?steps=slip-5_no-stop-5")
  rows = rows_of("A", ["1,slip", "5.97,delivered"])
    + rows_of("B", ["1,slip", "5.96,battery"])
    + rows_of("C", ["1,slip", "5.949,battery"])
    + rows_of("D", ["1,slip", "5.999,stop", "60,delivered"])
    + rows_of("E", ["1,slip", "6,stop", "60,delivered"])

  open_logs(tab, file_of(rows))
  expect totals(tab) == ["0", "3", "2"]
  tab.click("All runs 5")
  expect tab.texts(css("tbody td:last-child")) == [
    "Run finished 4.97 s after the wheel slip, so its log ends before the 5 s are up",
    "Log ends 4.96 s into the 5 s after the wheel slip",
    "Log ends 4.9 s into the 5 s after the wheel slip",
    "Stop 4.999 s after the wheel slip",
    "Stop 5.0 s after the wheel slip",
  ]
}

test "the whole log shows that a slip came just too late, and its lane stays in tenths" {
  tab = open_tab("/")
  open_logs(tab, file_of(rows_of("A", ["10,turn", "13.04,slip", "59.971,delivered"])))
  tab.click("Ruled out 1")
  expect tab.texts(css(".reason")) == ["No wheel slip within 3 s of the tight turn"]
  expect tab.attribute(css(".lane .bystander"), "data-tip") == "Wheel slip at 0:13.0"
  tab.click(css(row(0)))
  expect tab.texts(css("dialog summary")) == ["The whole log: 2 events in 0:59.971"]
  tab.click(css("dialog summary"))
  expect tab.texts(css(".log .when")) == ["0:10.0", "0:13.04"]
}

// Reads a time such as "1:02.5", which mustn't have a zero that it doesn't need.
fn read_clock(text: Str) -> Int? {
  (minutes, some(seconds)) = text.cut(':') else return none
  expect seconds.find('.') == 2 and (seconds.ends_with(".0") or not seconds.ends_with("0"))
  60_000 * (try minutes.to_int()) + (try read_time(seconds))
}

test "any time in the whole log reads back as the file had it" {
  var rng = random.new(1), times = List<Int>()
  for index in 0..200 {
    unit = [1, 10, 100, 1000][index % 4]
    times.push(unit * rng.below(86_400_000 / unit))
  }

  times.sort()
  tab = open_tab("/?steps=dock-5")
  dockings = times.map(at => "{at / 1000}.{(at % 1000).zero_pad(3)},dock")
  open_logs(tab, file_of(rows_of("A", dockings)))
  tab.click(css(row(0)))
  tab.click(css("dialog summary"))
  expect tab.texts(css(".log .when")).filter_map(it => read_clock(it)) == times
  expect read_clock(tab.texts(css("dialog summary"))[0].cut_last(' ').1 else "") == times.last()
}
