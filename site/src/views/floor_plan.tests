import random
import test_tabs { BrowserTab, css }
import ../page_helpers { middle, open_logs, opened, pick_example, replay_end, row, scrub_to }
import ../rules/runs { Kind }
import ../rules/samples { file_of, rows_of }
import ../rules/saving { write_logs }
import ./sight { Drawing, bursty_run, fewest_in_sight, open_tall_tab }

with test_tabs

fn floor_of(tab: BrowserTab, id: Int) -> Drawing {
  plan = "{opened(id)} .plan"
  Drawing(tab, plan, plan)
}

test "after four quick slips, the match's own stop has a pin in sight" {
  set_time_limit(120s)
  slips = ["11", "11.1", "11.2", "11.3"].map(time => "{time},slip")
  a = rows_of("A", slips + ["10,turn", "11.5,stop", "60,rescued"])
  b = rows_of("B", ["10,turn", "11,slip", "60,delivered"])
  tab = open_tall_tab("/", each(1400, 390))
  open_logs(tab, file_of(a + b))
  tab.click(css(row(0)))
  scrub_to(tab, replay_end(tab))
  floor = floor_of(tab, 0)
  expect floor.in_sight("*").size == 6
  floor.expect_in_sight(".kind-stop")

  // The pin has moved aside, and its stem leads back to where the robot stopped.
  stem = tab.bounding_box(css("{opened(0)} .stem.kind-stop"))
  ends =
    ["{opened(0)} .body", "{opened(0)} .pin .kind-stop"].map(target => middle(tab, css(target)))
  expect (stem.x - min(ends[0], ends[1])).abs() < 2.0
  expect (stem.x + stem.width - max(ends[0], ends[1])).abs() < 2.0
}

test "a made-up twin's restart has a pin in sight" {
  set_time_limit(120s)
  tab = open_tall_tab("/", each(1400, 390))
  pick_example(tab, "Stalls, and stays stuck")
  tab.click(css(row(1282)))
  expect tab.texts(css("dialog h2")) == ["Run #1282 beside #1082"]
  scrub_to(tab, replay_end(tab))
  floor = floor_of(tab, 1082)
  expect floor.in_sight("*").size == 7
  floor.expect_in_sight(".kind-restart")
}

test "however events crowd, the floor has in sight what it should of those that it has reached" {
  set_time_limit(240s)
  width = each(1400, 390, 320)
  var rng = random.new(width)
  tab = open_tall_tab("/?steps=turn-5", width)
  for size in [8, 20, 200] {
    run = bursty_run(edit rng, 0, size)
    open_logs(tab, write_logs([run]))
    tab.click(css(row(0)))
    for time in [0, 1000, 7000] {
      scrub_to(tab, time)
      reached = run.log.events.filter(event => event.at <= 10_000 + time)
      floor = floor_of(tab, 0)
      for kind in Kind.all {
        seen = floor.in_sight(".kind-{kind.name}").size
        expect fewest_in_sight(reached, kind) <= seen <= reached.count(it => it.kind == kind)
      }
    }

    tab.click("Close")
  }
}
