// How the longest names fit on the page.
import test_tabs { BrowserTab, css, open_tab }
import ./page_helpers { open_logs, row }
import ./rules/samples { file_of, millisecond_file, rows_of }

with test_tabs

fn longest_name(number: Int) -> Text { "{number}".pad_start(40, fill: 'W') }

// Every name is as wide as it can be, and the times as late. The even runs match.
fn widest_file() -> Text {
  file_of(List.filled_by(20, run => run).flat_map(run => {
    name = longest_name(run)
    last = if run % 2 == 0 { "stop" } else { "dock" }
    events = [
      "86000,turn",
      "86001,slip",
      "86002,{last}",
      "86003,{"x".repeat(300)}",
      "86400,delivered",
    ]
    rows_of(name, events, robot: name, floor: name, load: name)
  }))
}

test "the longest names cover no lane, and make nothing wider than the screen" {
  set_time_limit(120s)
  tab = open_tab("/")
  tab.set_reduced_motion(true)
  tab.resize(each(390, 800, 1400), 800)
  open_logs(tab, widest_file(), name: "{"W".repeat(200)}.csv")
  expect not tab.overflows_horizontally(css("html, .logs, .facets, .facet, .results, .about"))
  lane = tab.bounding_box(css("{row(0)} .lane"))
  expect lane.width > 250.0
  expect tab.bounding_boxes(css("{row(0)} :is(.run-name, small)"))
    .all(box => not box.overlaps(lane))
  expect tab.attribute(css("{row(0)} .about"), "data-tip")
    == List.filled(3, longest_name(0)).join(" · ")

  tab.click(css(row(0)))
  expect tab.texts(css("dialog h3"))[0] == "{longest_name(0)} Matched"
  expect not tab.overflows_horizontally(css("dialog, dialog header, dialog article"))
  tab.click("Close")
  tab.click("All runs 20")
  expect not tab.overflows_horizontally(css("html, .results"))
  expect tab.bounding_boxes(css("td .name")).all(box => box.width < 150.0)
}

// Whether this part of a row's name has this text, with none of it cut off.
fn shows(tab: BrowserTab, id: Int, part: Str, text: Str) -> Bool {
  target = css("{row(id)} {part}")
  box = tab.bounding_box(target)
  frames = tab.bounding_boxes(css("{row(id)} :is(.title, .run-name, .shortened):has({part})"))
  tab.texts(target) == [text] and frames.all(frame => {
    frame.x <= box.x <= frame.x + frame.width - box.width + 0.1
      and frame.y <= box.y <= frame.y + frame.height - box.height + 0.1
  })
}

test "a name that's too long for its row loses its middle, and a short one shows whole" {
  name = "2027-01-07_AMR7_mezzanine_north_trial14"
  tab = open_tab("/")
  tab.resize(each(1400, 390), 900)
  open_logs(tab, millisecond_file().replace("A-1", "{name}1").replace("B-2", "{name}2"))
  for id in [0, 1] {
    beginning = css("{row(id)} .beginning")
    expect tab.texts(beginning) == ["2027-01-07_AMR7_mezzanine_north_tr"]
    expect tab.overflows_horizontally(beginning) and tab.bounding_box(beginning).width > 80.0
    expect shows(tab, id, ".end", "ial14{id + 1}") and not shows(tab, id, ".id", "{name}{id + 1}")
    expect tab.attribute(css("{row(id)} .about"), "data-tip")
      == "{name}{id + 1} · Mezzanine · 250 kg"
  }

  tab.click("Too soon to tell 1")
  expect shows(tab, 2, ".id", "C-3")
}

test "the widest names keep their ends, beside a short floor or the widest" {
  set_time_limit(120s)
  tab = open_tab("/?steps=turn-5")
  for (name, floor) in [
    ("WWWWWW", "F"),
    ("WWWWWW", longest_name(0)),
    ("W".repeat(40), longest_name(0)),
  ] {
    open_logs(tab, file_of(rows_of(name, ["1,turn"], floor: floor, load: floor)))
    for width in [320, 390, 600, 1400] {
      tab.resize(width, 900)
      expect shows(tab, 0, if name.size > 6 { ".end" } else { ".id" }, "WWWWWW")
    }
  }
}

test "a name that fits is shown in one piece, and only once" {
  tab = open_tab("/?steps=turn-5")
  tab.resize(each(1400, 390), 900)
  open_logs(tab, file_of(rows_of("Run 123456", ["1,turn"], floor: "F", load: "L")))
  expect shows(tab, 0, ".id", "Run 123456") and tab.bounding_box(css(".shortened")).width == 0.0
}

test "the last of 20 loads can be reached without scrolling past the runs" {
  tab = open_tab("/")
  open_logs(tab, widest_file())
  tab.scroll_by(css(".results"), 0.0, 600.0)
  tab.scroll_by(css(".sidebar"), 0.0, 9000.0)
  expect 0.0 < tab.bounding_box(css(".loads .facet:last-child")).y < 800.0
}
