import test_tabs { css, open_tab }
import ../page_helpers { download }

with test_tabs

test "a run can be looked up by its number, and opened" {
  tab = open_tab("/")
  tab.click("All runs 600")
  tab.type(css(".all-runs input[type=search]"), "#1395")
  expect tab.texts(css("tbody td")) == [
    "#1395",
    "Ada",
    "Epoxy",
    "Empty",
    "Delivered",
    "Ruled out",
    "2",
    "No stop within 5 s of the wheel slip",
  ]
  tab.click("#1395")
  expect tab.texts(css("dialog h3")) == ["#1395 Ruled out"]
}

test "the saved file has every row that the table's search lets through, from all its pages" {
  tab = open_tab("/")
  tab.click("All runs 600")
  tab.type(css(".all-runs input[type=search]"), "matched")
  lines = download(tab, "Save as CSV").text().lines()
  expect lines.size == 1 + 53
  expect lines[..2] == [
    "Run,Robot,Floor,Load,Ending,Verdict,Steps passed,Why",
    "1035,Gus,Epoxy,Heavy,Rescued,Matched,3,Passed every step",
  ]
}

test "a run whose log was cut off before its first turn is too soon to tell, and says when" {
  tab = open_tab("/")
  tab.click("All runs 600")
  tab.type(css(".all-runs input[type=search]"), "#1204")
  expect tab.texts(css("tbody td"))[4..]
    == ["Log cut off", "Too soon to tell", "0", "No tight turn before the log was cut off at 7.5 s"]
}
