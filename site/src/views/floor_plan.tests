// What the replay's floor draws.
import random
import test_tabs { BrowserTab, css, open_tab }
import ../page_helpers { middle, open_logs, opened, pick_example, replay_end, row, scrub_to }
import ../rules/runs { Kind }
import ../rules/samples { file_of, rows_of }
import ../rules/saving { write_logs }
import ./sight { Drawing, boxes, bursty_run, fewest_in_sight, open_tall_tab }

with test_tabs

fn floor_of(tab: BrowserTab, id: Int) -> Drawing {
  plan = "{opened(id)} .plan"
  Drawing(tab, plan, plan)
}

test "after four quick slips, the match's own stop has a pin in sight" {
  set_time_limit(120s)
  slips = ["11", "11.1", "11.2", "11.3"].map(time => "{time},slip")
  a = rows_of("A", slips + ["10,turn", "11.5,stop", "60,rescued"])
  b = rows_of("B", ["10,turn", "11,slip", "60,delivered"])
  tab = open_tall_tab("/", each(1400, 390))
  open_logs(tab, file_of(a + b))
  tab.click(css(row(0)))
  scrub_to(tab, replay_end(tab))
  floor = floor_of(tab, 0)
  expect floor.in_sight("*").size == 6
  floor.expect_in_sight(".kind-stop")

  // The pin has moved aside, and its stem leads back to where the robot stopped.
  stem = tab.bounding_box(css("{opened(0)} .stem.kind-stop"))
  ends =
    ["{opened(0)} .body", "{opened(0)} .pin .kind-stop"].map(target => middle(tab, css(target)))
  expect (stem.x - min(ends[0], ends[1])).abs() < 2.0
  expect (stem.x + stem.width - max(ends[0], ends[1])).abs() < 2.0
}

test "a made-up twin's restart has a pin in sight" {
  set_time_limit(120s)
  tab = open_tall_tab("/", each(1400, 390))
  pick_example(tab, "Stalls, and stays stuck")
  tab.click(css(row(1282)))
  expect tab.texts(css("dialog h2")) == ["Run #1282 beside #1082"]
  scrub_to(tab, replay_end(tab))
  floor = floor_of(tab, 1082)
  expect floor.in_sight("*").size == 7
  floor.expect_in_sight(".kind-restart")
}

test "however events crowd, the floor has in sight what it should of those that it has reached" {
  set_time_limit(240s)
  width = each(1400, 390, 320)
  var rng = random.new(width)
  tab = open_tall_tab("/?steps=turn-5", width)
  for size in [8, 20, 200] {
    run = bursty_run(edit rng, 0, size)
    open_logs(tab, write_logs([run]))
    tab.click(css(row(0)))
    for time in [0, 1000, 7000] {
      scrub_to(tab, time)
      reached = run.log.events.filter(event => event.at <= 10_000 + time)
      floor = floor_of(tab, 0)
      for kind in Kind.all {
        seen = floor.in_sight(".kind-{kind.name}").size
        expect fewest_in_sight(reached, kind) <= seen <= reached.count(it => it.kind == kind)
      }
    }

    tab.click("Close")
  }
}

// Opens a run with a turn and then this many slips, a tenth of a second apart, at its replay's end.
fn replay_slips(tab: BrowserTab, count: Size) {
  slips = List.filled_by(count, tenths => "11.{tenths},slip")
  open_logs(tab, file_of(rows_of("A", slips + ["10,turn", "60,delivered"])))
  tab.click(css(row(0)))
  scrub_to(tab, replay_end(tab))
}

// The opened run's badges, ticks, pins and the lines from its pins.
fn drawn(tab: BrowserTab) -> List<Int> {
  [".mark", ".tick", ".pin", ".stem"].map(part => tab.count(css("{opened(0)} {part}")))
}

test "past eight events a lane keeps one of a kind in sight, but the floor keeps its first eight" {
  set_time_limit(120s)
  tab = open_tall_tab("/?steps=turn-5", 1400)
  replay_slips(tab, 7)
  expect drawn(tab) == [8, 8, 8, 8]
  tab.click("Close")
  replay_slips(tab, 8)
  expect drawn(tab) == [9, 2, 9, 8]

  // No pin moves once it's down.
  at_the_end = boxes(tab, ".pin:not(.behind)")
  scrub_to(tab, 1200)
  early = boxes(tab, ".pin")
  expect early.size == 4 and early == at_the_end[..4]
}

test "a floor or a load that isn't spelt as in the made-up trials is drawn as concrete, or light" {
  tab = open_tab("/?steps=turn-5")
  rows = rows_of("A", ["10,turn"], floor: "Steel deck", load: "Empty")
    + rows_of("B", ["10,turn"], floor: "steel deck", load: "250 kg")
    + rows_of("C", ["10,turn"], floor: "Concrete", load: "Light")
    + rows_of("D", ["10,turn"], floor: "Epoxy", load: "Heavy")

  open_logs(tab, file_of(rows))
  for id, (floor, cargo_width) in [
    ("steel", none),
    ("concrete", some("0.38")),
    ("concrete", some("0.38")),
    ("epoxy", some("0.64")),
  ] {
    tab.click(css(row(id)))
    expect tab.count(css(".plan.floor-{floor}")) == 1
    if cargo_width is some(width) {
      expect tab.attribute(css(".cargo"), "width") == width
    } else {
      expect tab.count(css(".robot")) == 1 and tab.count(css(".cargo")) == 0
    }

    tab.click("Close")
  }
}
