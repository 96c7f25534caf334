// Names that look the same. The cases and their figures are the owner's.
import test_tabs { BrowserTab, css, open_tab }
import ./page_helpers { facets, open_logs, totals }
import ./rules/samples { file_of }

with test_tabs

// The run saw an obstacle before it stopped, and that's on line 4.
fn obstacle_file(name: Str, on_line_4: Str) -> Text {
  file_of([
    "{name},Kit,Epoxy,Heavy,10,turn",
    "{name},Kit,Epoxy,Heavy,12,slip",
    "{on_line_4},Kit,Epoxy,Heavy,13,obstacle",
    "{name},Kit,Epoxy,Heavy,14,stop",
    "{name},Kit,Epoxy,Heavy,60,delivered",
  ])
}

fn expect_one_fault(tab: BrowserTab, line: Int, naming: Int) {
  faults = tab.texts(css(".refusal li"))
  expect faults.size == 1
  expect faults[0].starts_with("Line {line}: ") and faults[0].contains("on line {naming},")
}

test "a name that only looks like its run's is refused, and doesn't split the run" {
  tab = open_tab("/")
  open_logs(tab, obstacle_file("A 1", "A 1"))
  expect totals(tab) == ["0", "0", "1"]
  open_logs(tab, obstacle_file("A 1", each("A\u{a0}1", "A  1", "A 1\u{200b}")))
  expect_one_fault(tab, 4, 2)
  expect totals(tab) == ["0", "0", "1"]
}

test "a name that looks different is another run" {
  tab = open_tab("/")
  open_logs(tab, obstacle_file("A 1", each("A1", "a 1")))
  expect totals(tab) == ["1", "1", "0"]
}

test "an odd space that's on every row is fine, and is saved as it was read" {
  text = obstacle_file("A\u{a0}1", "A\u{a0}1")
  tab = open_tab("/")
  open_logs(tab, text)
  expect totals(tab) == ["0", "0", "1"]
  tab.click("Save logs")
  expect tab.downloads()[0].body == "\u{feff}{text}".bytes
}

test "a floor's accent may be encoded either way, but not both" {
  (whole, apart) = ("S\u{fc}d", "Su\u{308}d")
  tab = open_tab("/")
  open_logs(tab, file_of(["A,Kit,{whole},Heavy,10,turn", "B,Kit,{apart},Heavy,10,turn"]))
  expect_one_fault(tab, 3, 2)
  for floor in [whole, apart] {
    open_logs(tab, file_of(["A,Kit,{floor},Heavy,10,turn", "B,Kit,{floor},Heavy,10,turn"]))
    expect facets(tab) == ["{floor} 0 of 2", "Heavy 0 of 2"]
  }
}
