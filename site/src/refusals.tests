// A file that's refused: which faults are listed, and that nothing else changes.
import test_tabs { css, open_tab, wait }
import ./page_helpers { counts, faults, open_logs, row, totals }
import ./rules/samples {
  faulty_file, file_of, millisecond_file, rows_of, sample_file, sample_lines,
}

with test_tabs

test "a refused file changes nothing but the message, which stays until it's dismissed" {
  tab = open_tab("/")
  open_logs(tab, sample_file())
  tab.click("Mezzanine")
  before = tab.screen()
  open_logs(tab, faulty_file(), name: "copy.csv")
  expect tab.is_visible("copy.csv wasn't opened")
  expect faults(tab).map(it => it.cut(':').0) == ["Line 6", "Line 12"]
  expect tab.is_checked("Mezzanine") and counts(tab)[0] == "2"
  open_logs(tab, sample_lines[0])
  expect faults(tab) == ["The file has no runs."]
  open_logs(tab, sample_file().replace("Time", "When"))
  wait(10m)
  expect faults(tab) == ["Line 1: The header has no Time column."]
  tab.click("Dismiss")
  expect tab.screen() == before
}

test "ten faults are listed, until another file is opened" {
  tab = open_tab("/")
  open_logs(tab, file_of(rows_of("A", List.filled(11, "soon,turn"))))
  expect faults(tab).size == 10 and tab.is_visible("Those are the first 10 faults.")
  open_logs(tab, "\u{feff}{sample_file()}")
  expect faults(tab) == [] and counts(tab)[0] == "3"
}

test "a file that isn't UTF-8 is refused, and so are two at once" {
  tab = open_tab("/")
  tab.add_file("latin.csv", "text/csv", concat([sample_file(), "D,Zo", [0xeb], ",F,L,1,turn,"]))
  tab.add_file("good.csv", "text/csv", sample_file().bytes)
  tab.drop_files(css(".masthead"), ["latin.csv"])
  expect faults(tab) == ["The file can't be read as UTF-8 text."]
  tab.drop_files(css(".results"), ["good.csv", "latin.csv"])
  expect faults(tab) == ["Only one file can be open at a time."] and counts(tab)[0] == "600"
}

test "a file that's dropped on an opened run closes it, unless it's refused" {
  tab = open_tab("/")
  open_logs(tab, sample_file())
  tab.click(css(row(0)))
  expect tab.texts(css("dialog h2")) == ["Run A-1 beside B-2"]
  tab.add_file("bad.csv", "text/csv", faulty_file().bytes)
  tab.drop_files(css("dialog"), ["bad.csv"])
  expect tab.count(css("dialog .refusal li")) == 2 and faults(tab).size == 2
  tab.drop_files(css("dialog"), ["week 2.csv"])
  expect tab.count(css("dialog")) == 0 and faults(tab) == []
}

test "only zeros may follow the third place, and no time may be past 86,400" {
  rule = "isn't seconds from 0 to 86,400, "
    + "with up to three places after the point, and only zeros after those."
  tab = open_tab("/")
  open_logs(tab, millisecond_file().replace("15.68", "15.6800").replace("59.971", "86400.000"))
  expect totals(tab) == ["1", "1", "1"]
  open_logs(tab, millisecond_file().replace("15.68", "15.6804").replace("59.971", "86400.5"))
  expect faults(tab) == ["Line 4: The time “15.6804” {rule}", "Line 5: The time “86400.5” {rule}"]
}

test "one line's faults are listed from its own cells, then its names, then its run" {
  tab = open_tab("/")
  rows = rows_of("A", ["10,turn", "20,delivered"], robot: "Kit 1")
    + rows_of("A", ["21,stop"], robot: "Kit  1", floor: "Steel", load: "")

  open_logs(tab, file_of(rows))

  // The page is read with each stretch of spaces as one.
  expect faults(tab) == [
    "Line 4: The Load cell is empty.",
    "Line 4: The robot “Kit 1” looks the same as “Kit 1” on line 2, "
      + "but its spaces, accents or invisible characters differ.",
    "Line 4: Run “A” changes its floor from “Epoxy” on line 2 to “Steel”.",
    "Line 4: This row is timed after the ending of run “A”, on line 3.",
  ]
}
