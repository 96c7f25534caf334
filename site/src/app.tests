// The counts in these tests come from a separate brute-force search of the same 600 runs.
import test_tabs { css, open_tab }

with test_tabs

test "the page opens on the brief's question, with the count that survives each step" {
  tab = open_tab("/")
  expect tab.texts(css(".survivors strong")) == ["600", "572", "296", "53"]
  expect tab.texts(css(".losses > *")) == [
    "28 ruled out",
    "273 ruled out",
    "3 too soon to tell",
    "216 ruled out",
    "27 too soon to tell",
  ]
}
