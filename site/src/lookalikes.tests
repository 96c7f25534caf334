// Names that look the same.
import test_tabs { BrowserTab, open_tab }
import ./page_helpers { download, facets, faults, open_logs, totals }
import ./rules/samples { file_of, rows_of }

with test_tabs

// The run saw an obstacle before it stopped, and that's on line 4.
fn obstacle_file(name: Str, on_line_4: Str) -> Text {
  file_of(
    rows_of(name, ["10,turn", "12,slip"])
      + rows_of(on_line_4, ["13,obstacle"])
      + rows_of(name, ["14,stop", "60,delivered"])
  )
}

fn expect_one_fault(tab: BrowserTab, line: Int, naming: Int) {
  listed = faults(tab)
  expect listed.size == 1
  expect listed[0].starts_with("Line {line}: ") and listed[0].contains("on line {naming},")
}

test "a name that only looks like its run's is refused, and doesn't split the run" {
  tab = open_tab("/")
  open_logs(tab, obstacle_file("A 1", "A 1"))
  expect totals(tab) == ["0", "0", "1"]
  open_logs(tab, obstacle_file("A 1", each("A\u{a0}1", "A  1", "A 1\u{200b}")))
  expect_one_fault(tab, 4, 2)
  expect totals(tab) == ["0", "0", "1"]
}

test "a name that looks different is another run" {
  tab = open_tab("/")
  open_logs(tab, obstacle_file("A 1", each("A1", "a 1")))
  expect totals(tab) == ["1", "1", "0"]
}

test "an odd space that's on every row is fine, and is saved as it was read" {
  text = obstacle_file("A\u{a0}1", "A\u{a0}1")
  tab = open_tab("/")
  open_logs(tab, text)
  expect totals(tab) == ["0", "0", "1"]
  expect download(tab, "Save logs").body == "\u{feff}{text}".bytes
}

fn file_with_floors(first: Str, second: Str) -> Text {
  file_of(rows_of("A", ["10,turn"], floor: first) + rows_of("B", ["10,turn"], floor: second))
}

test "a floor's accent may be encoded either way, but not both" {
  (whole, apart) = ("S\u{fc}d", "Su\u{308}d")
  tab = open_tab("/")
  open_logs(tab, file_with_floors(whole, apart))
  expect_one_fault(tab, 3, 2)
  for floor in [whole, apart] {
    open_logs(tab, file_with_floors(floor, floor))
    expect facets(tab) == ["{floor} 0 of 2", "Heavy 0 of 2"]
  }
}
