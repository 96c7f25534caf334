// The logs in these tests were read by hand. See against_model.tests for the counts and the order.
import test_tabs { BrowserTab, css, open_tab, role }
import ../page_helpers { middle, pick_example, row }
import ../rules/examples { Example }

with test_tabs

// Reads a time off the first axis, in tenths of a second, as a person would.
fn time_at(tab: BrowserTab, x: F64) -> F64 {
  zero = middle(tab, css(".heads > :first-child .axis span", text: "0"))
  ten_seconds = middle(tab, css(".heads > :first-child .axis span", text: "+10 s")) - zero
  (100.0 * (x - zero) / ten_seconds).round()
}

fn time_of(tab: BrowserTab, selector: Str) -> F64 { time_at(tab, middle(tab, css(selector))) }

fn ends_of(tab: BrowserTab, selector: Str) -> (F64, F64) {
  box = tab.bounding_box(css(selector))
  (time_at(tab, box.x), time_at(tab, box.x + box.width))
}

test "a match's lane has its events where the axis says" {
  tab = open_tab("/")
  lane = "{row(1035)} .lane"
  expect tab.attribute(css(lane), "aria-label")
    == "Tight turn at 0:47.5. Wheel slip at 0:50.4. Stop at 0:52.4. Passed every step."
  expect time_of(tab, "{lane} .used .kind-turn") == 0.0
  expect time_of(tab, "{lane} .tick.kind-shift") == 6.0
  expect time_of(tab, "{lane} .used .kind-slip") == 29.0
  expect time_of(tab, "{lane} .tick.kind-slip:has(~ .bystander)") == 37.0
  expect time_of(tab, "{lane} .used .kind-stop") == 49.0
  expect tab.count(css("{lane} .mark")) == 5
}

test "a lane shows where a log ends, and how long the step would have waited" {
  tab = open_tab("/")
  tab.click("38 too soon to tell at step 3")
  lane = "{row(1002)} .lane"
  expect time_of(tab, "{lane} .deadline .question") == 66.0
  expect ends_of(tab, "{lane} .wait.unknown") == (16.0, 66.0)
  expect ends_of(tab, "{lane} .unlogged") == (33.0, 130.0)
  expect tab.count(css("{lane} .finished")) == 0
}

test "a lane shows where a run finished, and that nothing was lost or awaited after that" {
  tab = open_tab("/?steps=turn-5_slip-30-obstacle_stop-5-obstacle&only=rubber_empty")
  tab.click(css(".steps > :nth-child(2) .losses > :first-child"))
  lane = "{row(1114)} .lane"
  expect ends_of(tab, "{lane} .finished").0 == 122.0
  expect ends_of(tab, "{lane} .wait") == (0.0, 122.0)
  expect time_of(tab, "{lane} .deadline .absent.kind-slip") == 122.0
  expect tab.count(css(".misses :is(.unlogged, .question)")) == 0
  expect tab.texts(css(".key p:has(.unlogged, .finished)"))
    == ["The log was cut off", "The run finished"]
}

test "a lane shows each wait, and how long the robot stood still" {
  tab = open_tab("/")
  expect ends_of(tab, "{row(1470)} .wait.kind-stop") == (10.0, 24.0)
  expect ends_of(tab, "{row(1470)} .standing") == (24.0, 82.0)
}

test "the timeline has room for a twin that waited longer than any match took" {
  tab = open_tab("/?steps=slip-5_traction-20&only=rubber")
  expect tab.texts(css(".matches .id"))[..2] == ["#1017", "#1052"]
  axis = ".heads > :last-child .axis span"
  deadline = middle(tab, css("{row(1052)} .deadline"))
  expect (deadline - middle(tab, css(axis, text: "+20 s"))).abs() < 2.0
}

test "a lane's marks tell an event that didn't come from one that it's too soon to know about" {
  tab = open_tab("/")
  expect tab.attribute(css("{row(1395)} .deadline"), "data-tip") == "No stop by here"
  expect tab.count(css("{row(1395)} .deadline .absent.kind-stop")) == 1
  expect tab.attribute(css("{row(1470)} .used:has(.kind-stop)"), "data-tip") == "Stop at 0:13.1"
  tab.click("38 too soon to tell at step 3")
  expect tab.attribute(css("{row(1002)} .deadline"), "data-tip") == "Too soon to tell"
}

test "only the runs that were ruled out are said to have failed" {
  tab = open_tab("/")
  tab.click("Too soon to tell 76")
  expect tab.texts(css(".intro > p")) == [
    "These runs are neither matches nor comparisons. Either the log was cut off, and may have "
      + "lost a match, or the run finished during an absence, and would match had its log gone on "
      + "with nothing more happening.",
  ]
  tab.click("Ruled out 471")
  expect tab.texts(css(".intro > p"))[0]
    .starts_with("These runs finished with every attempt failed or bound to fail, or broke an")
}

test "a finished run that fails a later step is ruled out, though its log ends during an absence" {
  // #1013 restarts within 10 s of both its stops, and its log ends 16 s after the second.
  tab = open_tab("/?steps=stop-5_no-help-30_no-restart-10")
  tab.click("Too soon to tell 92")
  listed = tab.texts(css(".misses .id"))
  expect listed.has("#1014") and not listed.has("#1013")
  tab.click("Ruled out 454")
  expect tab.texts(css("{row(1013)} + .reason")) == ["Restart 6.2 s after the stop"]
}

test "when no run can be a twin, the page says why once" {
  for (search, why) in [
    (
      "no-turn-30_no-obstacle-10",
      "A sequence with only absences gives no twins, since a twin has to share its first event.",
    ),
    ("no-ramp-2_turn-5", "There are no twins to compare: every run that begins this way matches."),
    (
      "help-5_no-restart-1",
      "There are no twins to compare: no ruled-out run began alike and ended well.",
    ),
  ] {
    tab = open_tab("/?steps={search}")
    expect tab.count(css(".matches .run")) > 1
    expect tab.texts(css(".no-twin")) == [why] and tab.count(css(".alike")) == 0
  }
}

test "when the twins only run out, each match that goes without says so" {
  tab = open_tab("/?steps=turn-5_slip-3&only=epoxy_heavy")
  expect tab.count(css(".alike")) == 1 and tab.count(css(".no-twin")) > 1
  expect tab.texts(css(".no-twin")).all(text => text == "No more runs to compare")
}

test "the quickest match is beside a run that slipped in the same way and drove on" {
  tab = open_tab("/")
  expect tab.texts(css(".matches .id"))[..8]
    == ["#1470", "#1395", "#1212", "#1495", "#1593", "#1162", "#1141", "#1387"]
  expect tab.texts(css("{row(1395)} small")) == ["Delivered", "Epoxy · Empty"]
  expect tab.attribute(css("{row(1395)} .lane"), "aria-label")
    == "Tight turn at 0:12.5. Wheel slip at 0:13.5. No stop within 5 s of the wheel slip."
  expect tab.texts(css(".alike")) == ["the closest 53 of 420"]
  expect tab.texts(css("[role=tab]"))
    == ["Matched 53", "Too soon to tell 76", "Ruled out 471", "All runs 600"]
}

test "the facets narrow the matches and their twins" {
  tab = open_tab("/")
  for name in ["Rubber mat", "Heavy"] { tab.click(name) }
  expect tab.texts(css(".matches .run:first-child .id")).sorted()
    == ["#1123", "#1142", "#1199", "#1293", "#1297", "#1315", "#1404", "#1513"]

  // Seven runs slipped and were ruled out. #1536 slipped too, but its log ends too soon.
  twins = tab.texts(css(".matches .run:last-child .id"))
  expect twins[..7].sorted() == ["#1011", "#1017", "#1059", "#1111", "#1360", "#1425", "#1534"]
  expect twins.size == 8 and not twins.has("#1536")
  expect tab.texts(css(".alike")) == ["the closest 8 of 29"]
  expect tab.texts(css("[role=tab] .badge")) == ["8", "8", "33", "49"]
}

test "a step's losses can be listed, each with its reason" {
  tab = open_tab("/")
  tab.click("25 too soon to tell at step 2")
  listed = tab.texts(css(".misses .id"))
  expect listed.size == 25 and listed[0] == "#1009"
  expect [1445, 1467, 1575].flat_map(id => tab.texts(css("{row(id)} + .reason")))
    == ["1.0", "2.0", "1.7"].map(time => "Log ends {time} s into the 3 s after the tight turn")
  tab.click("At step 1")
  expect tab.texts(css("{row(1204)} + .reason"))
    == ["No tight turn before the log was cut off at 7.5 s"]
  tab.click("15 ruled out at step 1")
  expect tab.texts(css(".reason"))[0] == "No tight turn in the log"
  tab.visit("/?steps=no-turn-1")
  tab.click("Ruled out 0")
  expect tab.is_visible("There are no such runs.")
}

test "of the runs that were ruled out, those that got furthest come first" {
  tab = open_tab("/")
  tab.click("Ruled out 471")
  expect tab.texts(css(".misses .id"))[..2] == ["#1004", "#1007"]
  expect tab.texts(css(".reason"))[0] == "No stop within 5 s of the wheel slip"
}

test "removing the step whose losses are listed goes back to those of any step" {
  tab = open_tab("/")
  tab.click("205 ruled out at step 3")
  tab.click("Remove step 3")
  expect lists_any_step(tab)
}

fn lists_any_step(tab: BrowserTab) -> Bool {
  tab.attribute(role(:button, "At any step"), "aria-pressed") == "true"
}

test "choosing an example goes back to the losses of any step" {
  tab = open_tab("/")
  tab.click("205 ruled out at step 3")
  pick_example(tab, "Loses its signal for good")
  expect lists_any_step(tab) and tab.is_visible("Ruled out 498")
  expect tab.attribute(css(".misses > li:first-of-type"), "aria-setsize") == "498"
}

test "a chosen step never carries over to a sequence that replaces its own" {
  set_time_limit(120s)
  tab = open_tab("/")
  tab.click("Ruled out 471")

  // The first example is the one that's already open.
  for example in Example.all {
    tab.click("At step 2")
    expect not lists_any_step(tab)
    pick_example(tab, example.question)
    expect lists_any_step(tab)
  }

  for presses in ["Undo", "Redo", "Clear the steps,Add Stop,Add Restart"] {
    tab.click("At step 1")
    for name in presses.split(',') { tab.click(name) }
    expect lists_any_step(tab)
  }
}

test "the page says so when there's nothing to match or to compare" {
  tab = open_tab("/")
  for name in ["Rubber mat", "Empty"] { tab.click(name) }
  expect tab.has_text(css(".results"), "No run matches.")
  for name in ["Remove step 3", "Remove step 2"] { tab.click(name) }
  expect tab.texts(css(".no-twin"))
    == ["There are no twins to compare: every run that begins this way matches."]
  tab.click("Remove step 1")
  expect tab.has_text(css(".results"), "Add a step, or pick one of the examples")
}

// Whether each run is clear of the heading that stays on screen, as the focus goes up the list.
fn focus_stays_in_sight(tab: BrowserTab) -> Bool {
  tab.set_frame_rate(10)
  tab.focus(css(".lanes > li:first-of-type .run:first-child"))
  for _ in 0..24 { tab.press("tab") }
  for _ in 0..24 {
    tab.press("shift+tab")
    heading = tab.bounding_box(css(".heads"))
    if tab.bounding_box(css(".run:focus")).y + 1.0 < heading.y + heading.height { return false }
  }

  true
}

test "Shift+Tab doesn't take the focus under the heading of the matches" {
  set_time_limit(120s)
  tab = open_tab("/")
  tab.resize(1280, 400)
  expect focus_stays_in_sight(tab)
}

test "nor under that of any list of lanes, on any width of screen" {
  set_time_limit(120s)
  tab = open_tab("/")
  tab.click(each("Matched 53", "Too soon to tell 76", "Ruled out 471"))
  tab.resize(each(320, 800, 1280), 400)
  expect focus_stays_in_sight(tab)
}
