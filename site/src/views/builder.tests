// The slow model gives the same counts as these tests have. See against_model.tests.
import test_tabs { css, open_tab, role, wait }
import ../page_helpers { counts, pick_example, sentence }

with test_tabs

test "the brief's sequence can be built from nothing" {
  tab = open_tab("/")
  tab.click("Clear the steps")
  expect counts(tab) == ["600"] and tab.is_visible("Pick an event above to begin a sequence.")
  for name in ["Tight turn", "Wheel slip", "Stop"] { tab.click("Add {name}") }
  tab.type("Step 2 seconds", "3")
  tab.press("enter")
  tab.click("Step 3: events that mustn't come in between")
  tab.click("No obstacle seen")
  expect sentence(tab)
    == "Tight turn, then wheel slip within 3 s, "
      + "then stop within 5 s with no obstacle seen in between."
  expect counts(tab) == ["600", "572", "296", "53"]
}

test "a step can be turned into another event, and into an absence" {
  tab = open_tab("/")
  tab.click("Remove step 1")
  tab.click("Step 2 event")
  tab.click(role(:option, "Traction control"))
  tab.click("Step 2 doesn't happen")
  tab.type("Step 2 time limit", "4")
  expect sentence(tab) == "Wheel slip, then no traction control for 4 s."
  expect counts(tab) == ["600", "325", "114"]
}

test "each step says what its time counts from, and the first event has no limit" {
  tab = open_tab("/?steps=no-ramp-2_turn-5_no-obstacle-4_slip-3_stop-5")
  expect tab.texts(css(".step .clause")).map(text => text.words().list().join(" ")) == [
    "for s after the run's start",
    "at any point in the run",
    "for s after the tight turn",
    "within s of the tight turn",
    "within s of the wheel slip",
  ]
}

test "the step after an absence is headed And, since it may happen during it" {
  tab = open_tab("/?steps=slip-5_no-traction-10_stop-10")
  expect counts(tab).last() == "88"
  expect tab.texts(css(".step .order")) == ["First", "Then", "And"]
  expect sentence(tab)
    == "Wheel slip, then no traction control for 10 s, and stop within 10 s of the wheel slip."
  tab.click("Step 1 doesn't happen")
  tab.click("Step 2 happens")
  expect tab.texts(css(".step .order")) == ["First", "And", "Then"]
}

test "a step that's moved to the front and back keeps its limit" {
  tab = open_tab("/")
  before = sentence(tab)
  for key in ["left", "right"] {
    tab.press_in("Move Wheel slip", "space")
    tab.press(key)
    tab.press("space")
    expect sentence(tab).starts_with("Wheel slip, then tight turn within 5 s,") == (key == "left")
  }

  expect sentence(tab) == before
}

test "a limit that isn't from 1 to 30 seconds changes nothing" {
  tab = open_tab("/")
  for typed in ["0", "31", "-2", "soon", ""] {
    tab.type("Step 2 seconds", typed)
    tab.press("enter")
    expect counts(tab) == ["600", "572", "296", "53"] and tab.is_disabled("Undo")
  }
}

test "a limit that's refused says what it must be, whether it's entered or left" {
  set_time_limit(120s)
  tab = open_tab("/?steps=turn-5_slip-3")
  for key in ["tab", "enter"] {
    for typed in ["45", "31", "0", "-2", "2.5", "soon", "", "99999999999999999999"] {
      tab.type("Step 2 seconds", typed)
      tab.press(key)
      expect tab.is_visible("A time limit must be a whole number of seconds from 1 to 30.")
      expect tab.value("Step 2 seconds") == "3" and not tab.screen().contains("isn't valid")
      tab.click("Dismiss")
    }
  }
}

test "a limit is taken with spaces around it, and in any script's digits" {
  tab = open_tab("/?steps=turn-5_slip-3")
  for (typed, seconds) in [("1", 1), (" 30 ", 30), ("+07", 7), ("１２", 12), ("١٥", 15)] {
    tab.type("Step 2 seconds", typed)
    tab.press("enter")
    expect sentence(tab) == "Tight turn, then wheel slip within {seconds} s."
    expect not tab.is_visible("Dismiss")
  }
}

test "a seventh step can't be added" {
  tab = open_tab("/")
  for _ in 0..3 { tab.click("Add Restart") }
  expect not tab.is_visible("Add Ramp")
  expect tab.is_visible("A sequence has at most 6 steps. Remove one to add another.")
  tab.click("Remove step 6")
  expect tab.is_visible("Add Ramp")
}

test "Undo takes back one change at a time, and Redo makes it again" {
  tab = open_tab("/")
  pick_example(tab, "Stalls, and stays stuck")
  expect counts(tab) == ["600", "572", "296", "53", "27"]
  tab.click("Clear the steps")
  tab.click("Undo")
  expect counts(tab).size == 5
  tab.press("ctrl+z")
  expect counts(tab).size == 4 and tab.is_disabled("Undo")
  tab.click("Redo")
  expect counts(tab).size == 5
}

test "Undo and Redo cover the steps, and leave a later tick alone" {
  tab = open_tab("/")
  for name in ["Remove step 3", "Epoxy"] { tab.click(name) }
  expect counts(tab) == ["141", "138", "115"]
  tab.press("ctrl+z")
  expect counts(tab) == ["141", "138", "115", "25"] and tab.is_checked("Epoxy")
  expect tab.address() == "/?steps=turn-5_slip-3-obstacle_stop-5-obstacle&only=epoxy"
  tab.press("ctrl+shift+z")
  expect counts(tab) == ["141", "138", "115"] and tab.is_checked("Epoxy")
}

test "a whole drag of a slider is one change" {
  tab = open_tab("/")
  slider = "Step 2 time limit"
  tab.point_at(slider, 30.0, 10.0)
  tab.pointer_down()
  for x in [50.0, 70.0, 90.0] { tab.point_at(slider, x, 10.0) }
  tab.pointer_up()
  expect tab.value("Step 2 seconds") != "3"
  tab.click("Undo")
  expect tab.value("Step 2 seconds") == "3" and tab.is_disabled("Undo")
}

test "a slider that's dragged away and back leaves nothing to undo" {
  tab = open_tab("/?steps=turn-5_slip-1")
  slider = "Step 2 time limit"
  tab.point_at(slider, 4.0, 10.0)
  tab.pointer_down()
  tab.point_at(slider, 90.0, 10.0)
  expect not tab.is_disabled("Undo")
  tab.point_at(slider, 4.0, 10.0)
  tab.pointer_up()
  expect tab.value("Step 2 seconds") == "1" and tab.is_disabled("Undo")
}

test "a limit that's typed and left is kept along with the next change" {
  tab = open_tab("/?steps=stop-5_restart-5")
  tab.type("Step 2 seconds", "12")
  tab.click("Step 2 doesn't happen")
  expect sentence(tab) == "Stop, then no restart for 12 s."
}

test "a drag reorders the steps, unless Escape cancels it" {
  tab = open_tab("/?steps=stop-5_slip-3")
  for is_canceled in [true, false] {
    tab.point_at("Move Wheel slip", 10.0, 10.0)
    tab.pointer_down()
    for x in [200.0, 20.0] { tab.point_at(css(".track"), 130.0 + x, 20.0) }
    wait(500ms)
    if is_canceled { tab.press("escape") }
    tab.pointer_up()
    wait(500ms)
    expect sentence(tab).starts_with("Stop,") == is_canceled
  }
}

test "the ribbon narrows from the runs that reach a step to those that survive it" {
  tab = open_tab("/")
  outline = tab.attribute(css(".steps > :nth-child(3) .ribbon .left"), "d") else ""
  words = outline.words().list()

  // 296 and 53 of 600 runs are 49 and 9 of the ribbon's 100 units, which count from the top.
  expect [words[1], words[7]].map(y => (y.to_float() else 0.0).round()) == [51.0, 91.0]
}

test "a step's whole name shows in a wide window" {
  tab = open_tab("/?steps=slip-5_no-traction-4")
  tab.resize(1400, 900)
  expect not tab.overflows_horizontally(css(".step .name", text: "No traction control"))
}

test "so does the longest name, with any number of steps and on any width of screen" {
  set_time_limit(120s)
  count = each(1..7)
  tab = open_tab("/?steps={List.filled(count, "no-traction-4").join("_")}&only=rubber_empty")
  for width in [320, 390, 721, 900, 1024, 1280, 1400, 1920] {
    tab.resize(width, 900)
    picker = ".steps > :nth-child({count}) .kind"
    expect not tab.overflows_horizontally(css("{picker} .name"))
    (name, frame) = (tab.bounding_box(css("{picker} .name")), tab.bounding_box(css(picker)))
    expect name.x + name.width <= frame.x + frame.width and name.height <= frame.height
    expect not tab.overflows_horizontally(css(".steps > :nth-child({count}) .step"))
  }
}

test "so does the name with the longest word, in the narrowest card" {
  tab = open_tab("/?steps=no-reconnect-4_turn-5_slip-5_stop-5_restart-5_dock-5")
  tab.resize(900, 900)
  picker = ".steps > :first-child .kind"
  expect not tab.overflows_horizontally(css(picker))
  expect not tab.overflows_horizontally(css("{picker} .name"))
}
