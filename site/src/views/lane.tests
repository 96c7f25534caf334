// What a lane draws, and where. The logs of the made-up trials in these tests were read by hand.
import random
import test_tabs { BrowserTab, css, open_tab }
import ../page_helpers { center, middle, open_logs, opened, row, totals }
import ../rules/link
import ../rules/model
import ../rules/runs { Kind, Run }
import ../rules/samples { file_of, rows_of }
import ../rules/saving { write_logs }
import ../rules/steps { Step }
import ../rules/trials { made_up_runs }
import ./sight { Drawing, boxes, bursty_run, fewest_in_sight, open_tall_tab }

with test_tabs

// The axis over a list of lanes, read as a person would. Its labels give `times`, and `zero` is how
// far across the window its 0 is.
type Ruler { tab: BrowserTab, times: List<Int>, zero: F64, pixels_per_ms: F64 }

// The matches have the first axis and their twins the last, which is all that a narrow panel keeps.
type Side = first | last

fn Ruler.new(tab: BrowserTab, side: Side) -> Ruler {
  labels = css(".heads > :{side.name}-child .axis span")
  times = tab.texts(labels).map(label => {
    1000 * (label.replace("−", "-").replace(" s", "").to_int() else panic("a label is a time"))
  })

  places = tab.bounding_boxes(labels).map(box => center(box))
  (zero, last) = (places[times.find(0) else panic("an axis has a 0")], times.size - 1)
  ruler = Ruler { tab, times, zero, pixels_per_ms: (places[last] - zero) / F64(times[last]) }
  for i, time in ruler.times {
    expect (places[i] - zero - ruler.pixels_for(time)).abs() < 0.1
  }

  ruler
}

fn Ruler.pixels_for(self, time: Int) -> F64 { @pixels_per_ms * F64(time) }

// In milliseconds, to the nearest tenth of a second.
fn Ruler.time_at(self, x: F64) -> Int {
  100 * (((x - @zero) / @pixels_for(100)).round().to_int() else panic("an axis has a length"))
}

fn Ruler.time_of(self, selector: Str) -> Int { @time_at(middle(@tab, css(selector))) }

fn Ruler.ends_of(self, selector: Str) -> (Int, Int) {
  box = @tab.bounding_box(css(selector))
  (@time_at(box.x), @time_at(box.x + box.width))
}

fn listed_lane(tab: BrowserTab, id: Int) -> Drawing { Drawing(tab, "{row(id)} .lane", row(id)) }

fn replayed_lane(tab: BrowserTab, id: Int) -> Drawing {
  attempt = "{opened(id)} .replayed"
  Drawing(tab, "{attempt} .lane", attempt)
}

test "a match's lane has its events where the axis says" {
  tab = open_tab("/")
  lane = "{row(1035)} .lane"
  ruler = Ruler(tab, :first)
  expect tab.attribute(css(lane), "aria-label")
    == "Tight turn at 0:47.5. Wheel slip at 0:50.4. Stop at 0:52.4. Passed every step."
  expect tab.texts(css(".heads > :first-child .axis span")).join(", ")
    == "−2 s, 0, +2 s, +4 s, +6 s, +8 s, +10 s, +12 s"
  expect ruler.time_of("{lane} .used .kind-turn") == 0
  expect ruler.time_of("{lane} .tick.kind-shift") == 600
  expect ruler.time_of("{lane} .used .kind-slip") == 2900
  expect ruler.time_of("{lane} .tick.kind-slip:has(~ .bystander)") == 3700
  expect ruler.time_of("{lane} .used .kind-stop") == 4900
  expect tab.count(css("{lane} .mark")) == 5
}

test "a lane shows where a log ends, and how long the step would have waited" {
  tab = open_tab("/")
  tab.click("38 too soon to tell at step 3")
  lane = "{row(1002)} .lane"
  ruler = Ruler(tab, :first)
  expect ruler.time_of("{lane} .deadline .question") == 6600
  expect ruler.ends_of("{lane} .wait.unknown") == (1600, 6600)
  expect ruler.ends_of("{lane} .unlogged") == (3300, 13_000)
  expect tab.count(css("{lane} .finished")) == 0
}

test "a lane shows where a run finished, and that nothing was lost or awaited after that" {
  tab = open_tab("/?steps=turn-5_slip-30-obstacle_stop-5-obstacle&only=rubber_empty")
  tab.click(css(".steps > :nth-child(2) .losses > :first-child"))
  lane = "{row(1114)} .lane"
  ruler = Ruler(tab, :first)
  expect ruler.ends_of("{lane} .finished").0 == 12_200
  expect ruler.ends_of("{lane} .wait") == (0, 12_200)
  expect ruler.time_of("{lane} .deadline .absent.kind-slip") == 12_200
  expect tab.count(css(".misses :is(.unlogged, .question)")) == 0
  expect tab.texts(css(".key p:has(.unlogged, .finished)"))
    == ["The log was cut off", "The run finished"]
}

test "a lane shows each wait, and how long the robot stood still" {
  tab = open_tab("/")
  ruler = Ruler(tab, :first)
  expect ruler.ends_of("{row(1470)} .wait.kind-stop") == (1000, 2400)
  expect ruler.ends_of("{row(1470)} .standing") == (2400, 8200)
}

test "the timeline has room for a twin that waited longer than any match took" {
  tab = open_tab("/?steps=slip-5_traction-20&only=rubber")
  expect tab.texts(css(".matches .id"))[..2] == ["#1017", "#1052"]
  ruler = Ruler(tab, :last)
  deadline = middle(tab, css("{row(1052)} .deadline"))
  expect ruler.times.has(20_000) and (deadline - ruler.zero - ruler.pixels_for(20_000)).abs() < 2.0
}

test "a lane's marks tell an event that didn't come from one that it's too soon to know about" {
  tab = open_tab("/")
  expect tab.attribute(css("{row(1395)} .deadline"), "data-tip") == "No stop by here"
  expect tab.count(css("{row(1395)} .deadline .absent.kind-stop")) == 1
  expect tab.attribute(css("{row(1470)} .used:has(.kind-stop)"), "data-tip") == "Stop at 0:13.1"
  tab.click("38 too soon to tell at step 3")
  expect tab.attribute(css("{row(1002)} .deadline"), "data-tip") == "Too soon to tell"
}

const style_sheet: [u8] = embed "lane.css"

test "the style sheet draws each badge at the size that its lane leaves room for" {
  tab = open_tall_tab("/", 1400)
  open_logs(tab, file_of(rows_of("A", [
    "8,ramp", "10,turn", "11,slip", "14,obstacle", "15,rescued",
  ])))
  tab.click("Ruled out 1")
  for (mark, size) in [(".used", bold_size), (".spoiler", bold_size), (".bystander", faint_size)] {
    expect tab.bounding_boxes(css(".lane {mark}")).all(box => box.width == F64(size))
  }

  // A ring is outside its badge's box, so it can't be measured.
  rule = style_sheet.utf8_lossy().lines().first_where(it => it.starts_with(".mark.spoiler "))
  expect (rule else "").contains("box-shadow: 0 0 0 {F64(ringed_size - bold_size) / 2.0}px")
}

test "with long limits, the badges of a match's events don't hide one another" {
  tab = open_tab("/?steps=turn-5_slip-30_stop-30")
  tab.resize(1400, 900)
  places = ["turn", "slip", "stop"].map(name => middle(tab, css("{row(1470)} .used .kind-{name}")))
  expect listed_lane(tab, 1470).expect_side_by_side(".used > *") == places
}

fn check_lane(tab: BrowserTab, run: Run, steps: [Step]) {
  lane = tab.bounding_box(css("{row(run.id)} .lane"))
  bold = ":is(.used, .spoiler, .spotlit, .deadline) > *"
  places = listed_lane(tab, run.id).expect_side_by_side(bold)
  expect places.all(x => lane.x <= x <= lane.x + lane.width + 0.1)

  times = model.case_of(run, steps).times
  expect tab.count(css("{row(run.id)} .used")) == times.size
  zero = tab.bounding_box(css("{row(run.id)} .rule")).x
  ruler = Ruler(tab, :last)
  for i, step in steps.filter(step => not step.is_absent)[..times.size] {
    tick = middle(tab, css("{row(run.id)} .tick.kind-{step.kind.name}:has(~ .used)"))
    expect (tick - zero - ruler.pixels_for(times[i] - times[0])).abs() < 1.0
  }
}

test "no badge hides an event that a step used, and a tick marks its true time" {
  set_time_limit(480s)
  search = each(
    "turn-5_shift-30_slip-30_traction-30_obstacle-30_stop-30",
    "turn-5_slip-30_no-restart-2_stop-30-obstacle_no-dock-30",
    "ramp-5_turn-30_slip-30_obstacle-30_stop-30_restart-30",
  )

  steps = link.read_steps(search) else panic("it's a sequence")
  runs = made_up_runs()
  tab = open_tab("/?steps={search}")
  if tab.count(css(".clue")) > 0 { tab.click(css(".clue:first-of-type")) }
  for width in [1400, 390] {
    tab.resize(width, 3000)
    for id in tab.texts(css(".matches .id"))[..6] {
      check_lane(tab, runs.first_where(run => "#{run.id}" == id) else panic("it's a run"), steps)
    }
  }
}

test "traction control just after a twin's slip is in sight, and so is a load shift amid chatter" {
  set_time_limit(120s)
  var rows: List<Text> = ["10,turn", "12,slip", "12.04,traction", "60,delivered"]
  var badges: List<Text> = [
    ".kind-turn", ".used > .kind-slip", ".kind-traction", ".absent.kind-stop",
  ]
  if each(false, true) {
    rows += List.filled_by(50, i => "{(121 + i) / 10}.{(121 + i) % 10},slip") + ["12.05,shift"]
    badges.push(".kind-shift")
  }

  tab = open_tall_tab("/", each(1400, 390))
  stalled = rows_of("A", ["10,turn", "12,slip", "15,stop", "60,rescued"])
  open_logs(tab, file_of(stalled + rows_of("B", rows)))
  expect tab.texts(css(".matches .id")) == ["A", "B"]
  for badge in badges { listed_lane(tab, 1).expect_in_sight(badge) }
  tab.click(css(row(1)))
  for badge in badges { replayed_lane(tab, 1).expect_in_sight(badge) }
}

test "a stop at a deadline isn't behind the crossed badge" {
  set_time_limit(120s)
  tab = open_tall_tab("/?steps=slip-5_no-traction-4", each(1400, 390))
  expect totals(tab) == ["114", "70", "416"] and tab.count(css(".spotlit")) == 0
  for _ in 0..20 {
    if tab.count(css(row(1130))) == 0 { tab.scroll_by(css(".results"), 0.0, 1500.0) }
  }

  // Pointing at a badge may scroll the page, so the lane is measured afresh for each.
  for badge in [".kind-stop", ".absent.kind-traction"] {
    listed_lane(tab, 1130).expect_in_sight(badge)
  }
}

test "nor is a slip that came just too late" {
  tab = open_tall_tab("/", 1400)
  open_logs(tab, file_of(rows_of("A", ["10,turn", "13.04,slip", "59.971,delivered"])))
  tab.click("Ruled out 1")
  lane = listed_lane(tab, 0)
  for badge in [".bystander > .kind-slip", ".absent.kind-slip"] { lane.expect_in_sight(badge) }
}

fn check_list(tab: BrowserTab, runs: [Run]) {
  listed = tab.texts(css(".lanes .id")).map(name => runs[name.to_int() else panic("it's an id")])
  (lanes, zeros) = (boxes(tab, ".lanes .lane"), boxes(tab, ".lanes .rule"))
  drawing = Drawing(tab, ".lanes", ".results")
  drawing.expect_all_in_sight(":is(.used, .spoiler, .deadline) > *")
  for kind in Kind.all {
    seen = drawing.in_sight(".kind-{kind.name}:not(.absent)")
    for index, run in listed {
      expect seen.count(it => it.overlaps(lanes[index])) >= fewest_in_sight(run.log.events, kind)
    }
  }

  (ticks, ruler) = (boxes(tab, ".lanes .tick"), Ruler(tab, :last))
  for index, run in listed {
    own = ticks.filter(it => it.overlaps(lanes[index])).map(it => center(it))
    ticked = run.log.events.filter(event => {
      own.any(x => (x - zeros[index].x - ruler.pixels_for(event.at - 10_000)).abs() < 1.0)
    })

    for kind in Kind.all {
      expect ticked.count(it => it.kind == kind) >= fewest_in_sight(run.log.events, kind)
    }
  }
}

test "however events crowd, each lane has in sight what it should, with ticks at their times" {
  set_time_limit(240s)
  width = each(1400, 390, 320)
  var rng = random.new(width), runs = List<Run>()
  for id in 0..36 {
    runs.push(bursty_run(edit rng, id, [3, 7, 8, 9, 25, 90][id % 6]))
  }

  tab = open_tall_tab("/?steps=turn-5_slip-3_no-dock-1_no-help-1_no-ramp-2_stop-5-obstacle", width)
  open_logs(tab, write_logs(runs))
  expect not totals(tab).has("0")
  for place in 1..=3 {
    tab.click(css("[role=tab]:nth-child({place})"))
    check_list(tab, runs)
  }
}

// Six slips make a match, among events of every kind, and only the matches' load shifts are a clue.
test "the fullest lane fits the narrowest screen, with a clue picked out" {
  set_time_limit(120s)
  others = Kind.all.filter(kind => kind is not :slip | :shift).map(kind => "1,{kind.name}")
  shifts: List<Text> = List.filled(10, "1,shift")
  rows = List.filled_by(10, run => run).flat_map(run => {
    own: List<Text> = if run < 5 { List.filled(6, "1,slip") + others + shifts } else { ["1,slip"] }
    rows_of("{run}", own + ["60,delivered"])
  })

  tab = open_tall_tab("/?steps=slip-5_slip-1_slip-1_slip-1_slip-1_slip-1", 320)
  open_logs(tab, file_of(rows))
  tab.click(css(".clue.kind-shift"))
  tab.click(css(row(0)))
  lane = replayed_lane(tab, 0)
  expect lane.in_sight(".used > *").size == 6 and lane.in_sight(".spotlit > *").size == 10
  expect lane.in_sight(".faint").size == others.size
}
