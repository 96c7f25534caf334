// Runs whose logs were cut off, and runs that finished.
import test_tabs { BrowserTab, css, open_tab }
import ./page_helpers { download, open_logs, totals }
import ./rules/samples { file_of, rows_of }

with test_tabs

// A run's verdict, the steps that it passed and the reason, which the table and the file both have.
fn look_up(tab: BrowserTab, id: Int) -> List<Text> {
  tab.click("All runs 600")
  tab.type(css(".all-runs input[type=search]"), "#{id}")
  cells = tab.texts(css("tbody td"))[5..]
  saved = download(tab, "Save as CSV")
  expect saved.text().lines()[1].replace("\"", "").ends_with(cells.join(","))
  cells
}

test "a run that finished before a long limit was up is ruled out, and can be a twin" {
  tab = open_tab("/?steps=turn-5_slip-30-obstacle_stop-5-obstacle")
  expect totals(tab) == ["62", "76", "462"]
  expect tab.texts(css(".alike")) == ["the closest 62 of 415"]
  why = "Run finished 12.2 s after the tight turn with no wheel slip"
  expect look_up(tab, 1114) == ["Ruled out", "1", why]
  tab.click("#1114")
  expect tab.texts(css(".fate")) == [why]
}

test "a later failure rules out a finished run, whichever absence comes first" {
  tab = open_tab("/?steps=stop-5_no-restart-10_no-help-30")
  expect totals(tab) == ["54", "92", "454"]
  tab.visit("/?steps=stop-5_no-help-30_no-restart-10")
  expect totals(tab) == ["54", "92", "454"]
  expect look_up(tab, 1014) == [
    "Too soon to tell",
    "1",
    "Run finished 22.2 s after the stop, so its log ends before the 30 s are up",
  ]
  expect look_up(tab, 1006) == ["Ruled out", "1", "Restart 4.1 s after the stop"]
  tab.click("#1006")
  expect tab.texts(css(".fate")) == ["Restart 4.1 s after the stop"]
  expect tab.count(css("dialog .spoiler .kind-restart")) == 1
  expect tab.count(css("dialog .question")) == 0
}

test "nothing happens after docking, but no log goes on long enough to pass an absence there" {
  expect totals(open_tab("/?steps=dock-5_stop-5")) == ["0", "82", "518"]
  expect totals(open_tab("/?steps=dock-5_no-stop-5")) == ["0", "525", "75"]
}

test "a cut-off run that breaks an absence from its start is ruled out" {
  tab = open_tab("/?steps=no-turn-30_no-obstacle-10")
  expect totals(tab) == ["91", "7", "502"]
  expect look_up(tab, 1204) == ["Ruled out", "0", "Obstacle seen 5.7 s after the run's start"]
}

test "when a log ends during an absence, the reason goes by its ending and by any later failure" {
  tab = open_tab("/?steps=stop-5_no-help-10_no-restart-3")
  rows = rows_of("A", ["10,stop", "12,restart", "15,cut off"])
    + rows_of("B", ["10,stop", "12,restart", "15,delivered"])
    + rows_of("C", ["10,stop", "15,delivered"])
    + rows_of("D", ["10,stop", "15,cut off"])

  open_logs(tab, file_of(rows))
  expect totals(tab) == ["0", "3", "1"]
  tab.click("All runs 4")
  expect tab.texts(css("tbody td:nth-child(6)"))
    == ["Too soon to tell", "Ruled out", "Too soon to tell", "Too soon to tell"]
  expect tab.texts(css("tbody td:last-child")) == [
    "Log ends 5.0 s into the 10 s after the stop, "
      + "but a later step fails: restart 2.0 s after the stop",
    "Restart 2.0 s after the stop",
    "Run finished 5.0 s after the stop, so its log ends before the 10 s are up",
    "Log ends 5.0 s into the 10 s after the stop",
  ]
}
