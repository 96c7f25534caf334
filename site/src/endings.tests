// Runs whose logs were cut off, and runs that finished.
import test_tabs { BrowserTab, css, open_tab }
import ./page_helpers { download, totals }

with test_tabs

// A run's verdict, the steps that it passed and the reason, which the table and the file both have.
fn look_up(tab: BrowserTab, id: Int) -> List<Text> {
  tab.click("All runs 600")
  tab.type(css(".all-runs input[type=search]"), "#{id}")
  cells = tab.texts(css("tbody td"))[5..]
  saved = download(tab, "Save as CSV")
  expect saved.text().lines()[1].replace("\"", "").ends_with(cells.join(","))
  cells
}

test "a run that finished before a long limit was up is ruled out, and can be a twin" {
  tab = open_tab("/?steps=turn-5_slip-30-obstacle_stop-5-obstacle")
  expect totals(tab) == ["62", "76", "462"]
  expect tab.texts(css(".alike")) == ["the closest 62 of 415"]
  why = "Run finished 12.2 s after the tight turn with no wheel slip"
  expect look_up(tab, 1114) == ["Ruled out", "1", why]
  tab.click("#1114")
  expect tab.texts(css(".fate")) == [why]
}

test "a later failure rules out a finished run, whichever absence comes first" {
  tab = open_tab("/?steps=stop-5_no-restart-10_no-help-30")
  expect totals(tab) == ["54", "92", "454"]
  tab.visit("/?steps=stop-5_no-help-30_no-restart-10")
  expect totals(tab) == ["54", "92", "454"]
  expect look_up(tab, 1014) == [
    "Too soon to tell",
    "1",
    "Run finished 22.2 s after the stop, so its log ends before the 30 s are up",
  ]
  expect look_up(tab, 1006) == ["Ruled out", "1", "Restart 4.1 s after the stop"]
  tab.click("#1006")
  expect tab.texts(css(".fate")) == ["Restart 4.1 s after the stop"]
  expect tab.count(css("dialog .spoiler .kind-restart")) == 1
  expect tab.count(css("dialog .question")) == 0
}

test "nothing happens after docking, but no log goes on long enough to pass an absence there" {
  expect totals(open_tab("/?steps=dock-5_stop-5")) == ["0", "82", "518"]
  expect totals(open_tab("/?steps=dock-5_no-stop-5")) == ["0", "525", "75"]
}

test "a cut-off run that breaks an absence from its start is ruled out" {
  tab = open_tab("/?steps=no-turn-30_no-obstacle-10")
  expect totals(tab) == ["91", "7", "502"]
  expect look_up(tab, 1204) == ["Ruled out", "0", "Obstacle seen 5.7 s after the run's start"]
}
