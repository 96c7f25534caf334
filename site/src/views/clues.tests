// The slow model gives the same counts as these tests have. See against_model.tests.
import test_tabs { css, open_tab }
import ../page_helpers { filled, pick_example, row }

with test_tabs

test "the clues give away the fault that's hidden in the trials" {
  tab = open_tab("/")
  expect tab.texts(css(".clue strong")) == ["Traction control", "Load shift"]
  expect tab.texts(css(".clue .words"))
    == ["1 of 53 matches", "46 of 53 beside them", "38 of 53 matches", "20 of 53 beside them"]
}

test "a clue is picked out in the lanes until it's pressed again, or goes away" {
  tab = open_tab("/")
  for expected in [1, 0, 1] {
    tab.click(css(".clue.kind-traction"))
    expect tab.count(css("{row(1395)} .spotlit")) == expected
  }

  pick_example(tab, "Slips with no traction control")
  expect tab.count(css(".spotlit")) == 0
}

test "a clue isn't picked out in a list that has no button to turn it off" {
  tab = open_tab("/")
  tab.click(css(".clue.kind-traction"))
  tab.click("Ruled out 471")
  expect tab.count(css(".misses .kind-traction")) > 0 and tab.count(css(".spotlit")) == 0
}

test "a clue's bars are its two shares" {
  tab = open_tab("/")
  expect filled(tab, ".clue.kind-shift .side:nth-last-child(2) .bar") == 71.0
  expect filled(tab, ".clue.kind-shift .side:last-child .bar") == 37.0
}
