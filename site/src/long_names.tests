import test_tabs { css, open_tab }
import ./page_helpers { open_logs, row }
import ./rules/samples { file_of }

with test_tabs

fn longest_name(number: Int) -> Text { "{number}".pad_start(40, fill: 'W') }

// Every name is as wide as it can be, and the times as late. The even runs match.
fn widest_file() -> Text {
  file_of(List.filled_by(20, run => run).flat_map(run => {
    names = List.filled(4, longest_name(run)).join(",")
    last = if run % 2 == 0 { "stop" } else { "dock" }
    events = [
      "86000,turn",
      "86001,slip",
      "86002,{last}",
      "86003,{"x".repeat(300)}",
      "86400,delivered",
    ]
    events.map(event => "{names},{event}")
  }))
}

test "the longest names cover no lane, and make nothing wider than the screen" {
  set_time_limit(120s)
  tab = open_tab("/")
  tab.set_reduced_motion(true)
  tab.resize(each(390, 800, 1400), 800)
  open_logs(tab, widest_file(), name: "{"W".repeat(200)}.csv")
  expect not tab.overflows_horizontally(css("html, .logs, .facets, .facet, .results, .about"))
  lane = tab.bounding_box(css("{row(0)} .lane"))
  expect lane.width > 250.0
  expect tab.bounding_boxes(css("{row(0)} :is(.id, small)")).all(box => not box.overlaps(lane))
  expect tab.attribute(css("{row(0)} .about"), "data-tip")
    == List.filled(3, longest_name(0)).join(" · ")

  tab.click(css(row(0)))
  expect tab.texts(css("dialog h3"))[0] == "{longest_name(0)} Matched"
  expect not tab.overflows_horizontally(css("dialog, dialog header, dialog article"))
  tab.click("Close")
  tab.click("All runs 20")
  expect not tab.overflows_horizontally(css("html, .results"))
  expect tab.bounding_boxes(css("td .name")).all(box => box.width < 150.0)
}

test "the last of 20 loads can be reached without scrolling past the runs" {
  tab = open_tab("/")
  open_logs(tab, widest_file())
  tab.scroll_by(css(".results"), 0.0, 600.0)
  tab.scroll_by(css(".sidebar"), 0.0, 9000.0)
  expect 0.0 < tab.bounding_box(css(".loads .facet:last-child")).y < 800.0
}
