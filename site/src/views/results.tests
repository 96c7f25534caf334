// The lists of runs. The logs in these tests were read by hand. See against_model.tests for the
// counts and the order.
import test_tabs { BrowserTab, css, open_tab, role }
import ../page_helpers { pick_example, row }
import ../rules/examples { Example }

with test_tabs

test "only the runs that were ruled out are said to have failed" {
  tab = open_tab("/")
  tab.click("Too soon to tell 76")
  expect tab.texts(css(".intro > p")) == [
    "These runs are neither matches nor comparisons. Either the log was cut off, and may have "
      + "lost a match, or the run finished during an absence, and would match had its log gone on "
      + "with nothing more happening.",
  ]
  tab.click("Ruled out 471")
  expect tab.texts(css(".intro > p"))[0]
    .starts_with("These runs finished with every attempt failed or bound to fail, or broke an")
}

test "a finished run that fails a later step is ruled out, though its log ends during an absence" {
  // #1013 restarts within 10 s of both its stops, and its log ends 16 s after the second.
  tab = open_tab("/?steps=stop-5_no-help-30_no-restart-10")
  tab.click("Too soon to tell 92")
  listed = tab.texts(css(".misses .id"))
  expect listed.has("#1014") and not listed.has("#1013")
  tab.click("Ruled out 454")
  expect tab.texts(css("{row(1013)} + .reason")) == ["Restart 6.2 s after the stop"]
}

test "when no run can be a twin, the page says why once" {
  for (search, why) in [
    (
      "no-turn-30_no-obstacle-10",
      "A sequence with only absences gives no twins, since a twin has to share its first event.",
    ),
    ("no-ramp-2_turn-5", "There are no twins to compare: every run that begins this way matches."),
    (
      "help-5_no-restart-1",
      "There are no twins to compare: no ruled-out run began alike and ended well.",
    ),
  ] {
    tab = open_tab("/?steps={search}")
    expect tab.count(css(".matches .run")) > 1
    expect tab.texts(css(".no-twin")) == [why] and tab.count(css(".alike")) == 0
  }
}

test "when the twins only run out, each match that goes without says so" {
  tab = open_tab("/?steps=turn-5_slip-3&only=epoxy_heavy")
  expect tab.count(css(".alike")) == 1 and tab.count(css(".no-twin")) > 1
  expect tab.texts(css(".no-twin")).all(text => text == "No more runs to compare")
}

test "the quickest match is beside a run that slipped in the same way and drove on" {
  tab = open_tab("/")
  expect tab.texts(css(".matches .id"))[..8]
    == ["#1470", "#1395", "#1212", "#1495", "#1593", "#1162", "#1141", "#1387"]
  expect tab.texts(css("{row(1395)} small")) == ["Delivered", "Epoxy · Empty"]
  expect tab.attribute(css("{row(1395)} .lane"), "aria-label")
    == "Tight turn at 0:12.5. Wheel slip at 0:13.5. No stop within 5 s of the wheel slip."
  expect tab.texts(css(".alike")) == ["the closest 53 of 420"]
  expect tab.texts(css("[role=tab]"))
    == ["Matched 53", "Too soon to tell 76", "Ruled out 471", "All runs 600"]
}

test "the facets narrow the matches and their twins" {
  tab = open_tab("/")
  for name in ["Rubber mat", "Heavy"] { tab.click(name) }
  expect tab.texts(css(".matches .run:first-child .id")).sorted()
    == ["#1123", "#1142", "#1199", "#1293", "#1297", "#1315", "#1404", "#1513"]

  // Seven runs slipped and were ruled out. #1536 slipped too, but its log ends too soon.
  twins = tab.texts(css(".matches .run:last-child .id"))
  expect twins[..7].sorted() == ["#1011", "#1017", "#1059", "#1111", "#1360", "#1425", "#1534"]
  expect twins.size == 8 and not twins.has("#1536")
  expect tab.texts(css(".alike")) == ["the closest 8 of 29"]
  expect tab.texts(css("[role=tab] .badge")) == ["8", "8", "33", "49"]
}

test "a step's losses can be listed, each with its reason" {
  tab = open_tab("/")
  tab.click("25 too soon to tell at step 2")
  listed = tab.texts(css(".misses .id"))
  expect listed.size == 25 and listed[0] == "#1009"
  expect [1445, 1467, 1575].flat_map(id => tab.texts(css("{row(id)} + .reason")))
    == ["1.0", "2.0", "1.7"].map(time => "Log ends {time} s into the 3 s after the tight turn")
  tab.click("At step 1")
  expect tab.texts(css("{row(1204)} + .reason"))
    == ["No tight turn before the log was cut off at 7.5 s"]
  tab.click("15 ruled out at step 1")
  expect tab.texts(css(".reason"))[0] == "No tight turn in the log"
  tab.visit("/?steps=no-turn-1")
  tab.click("Ruled out 0")
  expect tab.is_visible("There are no such runs.")
}

test "of the runs that were ruled out, those that got furthest come first" {
  tab = open_tab("/")
  tab.click("Ruled out 471")
  expect tab.texts(css(".misses .id"))[..2] == ["#1004", "#1007"]
  expect tab.texts(css(".reason"))[0] == "No stop within 5 s of the wheel slip"
}

test "removing the step whose losses are listed goes back to those of any step" {
  tab = open_tab("/")
  tab.click("205 ruled out at step 3")
  tab.click("Remove step 3")
  expect lists_any_step(tab)
}

fn lists_any_step(tab: BrowserTab) -> Bool {
  tab.attribute(role(:button, "At any step"), "aria-pressed") == "true"
}

test "choosing an example goes back to the losses of any step" {
  tab = open_tab("/")
  tab.click("205 ruled out at step 3")
  pick_example(tab, "Loses its signal for good")
  expect lists_any_step(tab) and tab.is_visible("Ruled out 498")
  expect tab.attribute(css(".misses > li:first-of-type"), "aria-setsize") == "498"
}

test "a chosen step never carries over to a sequence that replaces its own" {
  set_time_limit(120s)
  tab = open_tab("/")
  tab.click("Ruled out 471")

  // The first example is the one that's already open.
  for example in Example.all {
    tab.click("At step 2")
    expect not lists_any_step(tab)
    pick_example(tab, example.question)
    expect lists_any_step(tab)
  }

  for presses in ["Undo", "Redo", "Clear the steps,Add Stop,Add Restart"] {
    tab.click("At step 1")
    for name in presses.split(',') { tab.click(name) }
    expect lists_any_step(tab)
  }
}

test "the page says so when there's nothing to match or to compare" {
  tab = open_tab("/")
  for name in ["Rubber mat", "Empty"] { tab.click(name) }
  expect tab.has_text(css(".results"), "No run matches.")
  for name in ["Remove step 3", "Remove step 2"] { tab.click(name) }
  expect tab.texts(css(".no-twin"))
    == ["There are no twins to compare: every run that begins this way matches."]
  tab.click("Remove step 1")
  expect tab.has_text(css(".results"), "Add a step, or pick one of the examples")
}

// Whether each run is clear of the heading that stays on screen, as the focus goes up the list.
fn focus_stays_in_sight(tab: BrowserTab) -> Bool {
  tab.set_frame_rate(10)
  tab.focus(css(".lanes > li:first-of-type .run:first-child"))
  for _ in 0..24 { tab.press("tab") }
  for _ in 0..24 {
    tab.press("shift+tab")
    heading = tab.bounding_box(css(".heads"))
    if tab.bounding_box(css(".run:focus")).y + 1.0 < heading.y + heading.height { return false }
  }

  true
}

test "Shift+Tab doesn't take the focus under the heading of the matches" {
  set_time_limit(120s)
  tab = open_tab("/")
  tab.resize(1280, 400)
  expect focus_stays_in_sight(tab)
}

test "nor under that of any list of lanes, on any width of screen" {
  set_time_limit(120s)
  tab = open_tab("/")
  tab.click(each("Matched 53", "Too soon to tell 76", "Ruled out 471"))
  tab.resize(each(320, 800, 1280), 400)
  expect focus_stays_in_sight(tab)
}
