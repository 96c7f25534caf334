// The slow model gives the same counts as these tests have. See against_model.tests.
import test_tabs { css, open_tab, wait }
import ./page_helpers { counts, open_logs, pick_example, sentence }

with test_tabs

test "the page opens on the brief's question, with the count that survives each step" {
  tab = open_tab("/")
  expect tab.texts(css(".survivors strong")) == ["600", "572", "296", "53"]
  expect tab.texts(css(".losses > *")) == [
    "15 ruled out",
    "13 too soon to tell",
    "251 ruled out",
    "25 too soon to tell",
    "205 ruled out",
    "38 too soon to tell",
  ]
}

const readme: [u8] = embed "../../README.md"

test "the example in README.md comes out as it's shown there" {
  text = readme.utf8_lossy()
  tab = open_tab("/")
  open_logs(tab, (text.cut_text("```csv\n").1 else "").cut_text("```").0)
  expect sentence(tab) == text.lines().filter_map(line => line.strip_prefix("> ")).join(" ")
  expect counts(tab) == ["3", "3", "3", "1"] and tab.texts(css(".matches .id")) == ["A", "B"]
  tab.click("All runs 3")
  cells = tab.texts(css("tbody td:is(:first-child, :nth-child(6), :last-child)"))
  expect cells.size == 9
  for row in cells.chunks(3) { expect text.contains("| {row.join(" | ")} |") }
}

test "every example finds runs" {
  tab = open_tab("/")
  found = Example.all.map(example => {
    pick_example(tab, example.question)
    counts(tab).last() else ""
  })

  expect found == ["53", "27", "114", "29", "20"]
}

test "on a phone the page fits, and a step's losses are brought into view" {
  tab = open_tab("/")
  tab.resize(390, 800)
  expect not tab.overflows_horizontally(css("html"))
  tab.click("15 ruled out at step 1")
  wait(1s)
  expect 0.0 < tab.bounding_box(css("[role=tablist]")).y < 700.0
}

test "no random session makes the page panic" {
  set_time_limit(120s)
  tab = open_tab("/")
  tab.set_frame_rate(4)
  tab.run_random_steps(60)
}
