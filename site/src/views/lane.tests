import random
import test_tabs { BrowserTab, css, open_tab }
import ../page_helpers { middle, open_logs, opened, row, totals }
import ../rules/link
import ../rules/model
import ../rules/runs { Kind, Run }
import ../rules/samples { file_of, rows_of }
import ../rules/saving { write_logs }
import ../rules/steps { Step }
import ../rules/trials { made_up_runs }
import ../rules/wording
import ./sight { Drawing, boxes, bursty_run, fewest_in_sight, open_tall_tab }

with test_tabs

// How far apart the middles of two badges are when neither covers the other.
const badge_width = 22.0

test "with long limits, the badges of a match's events don't hide one another" {
  tab = open_tab("/?steps=turn-5_slip-30_stop-30")
  tab.resize(1400, 900)
  places = ["turn", "slip", "stop"].map(name => middle(tab, css("{row(1470)} .used .kind-{name}")))
  expect places[1] - places[0] >= badge_width and places[2] - places[1] >= badge_width
}

// Reads the scale off the axis, as a person would.
fn pixels_per_millisecond(tab: BrowserTab) -> F64 {
  axis = ".heads > :last-child .axis"
  label = tab.texts(css("{axis} > :last-child"))[0]
  seconds = label.replace("+", "").replace(" s", "").to_float() else panic("it's a time")
  (middle(tab, css("{axis} > :last-child")) - middle(tab, css("{axis} .zero"))) / (1000.0 * seconds)
}

// The middles of the badges that could cover a used one, in the order of the log and then the
// steps.
fn bold_badges(tab: BrowserTab, run: Run, steps: [Step]) -> List<F64> {
  events = run.log.events.map(it => {
    ":is(.used, .spoiler, .spotlit)[data-tip='{it.kind.label} at {wording.clock(it.at)}']"
  })

  (events + steps.map(step => ".deadline:has(.kind-{step.kind.name})"))
    .map(selector => css("{row(run.id)} {selector}"))
    .filter(target => tab.count(target) > 0)
    .map(target => middle(tab, target))
}

fn check_lane(tab: BrowserTab, run: Run, steps: [Step]) {
  lane = tab.bounding_box(css("{row(run.id)} .lane"))
  places = bold_badges(tab, run, steps).sorted_by(x => x.round().to_int() else 0)
  for i, x in places {
    expect lane.x <= x <= lane.x + lane.width + 0.1
    expect i == 0 or x - places[i - 1] >= badge_width
  }

  times = model.case_of(run, steps).times
  expect tab.count(css("{row(run.id)} .used")) == times.size
  zero = tab.bounding_box(css("{row(run.id)} .rule")).x
  scale = pixels_per_millisecond(tab)
  for i, step in steps.filter(step => not step.is_absent)[..times.size] {
    tick = middle(tab, css("{row(run.id)} .tick.kind-{step.kind.name}:has(~ .used)"))
    expect (tick - zero - scale * F64(times[i] - times[0])).abs() < 1.0
  }
}

test "no badge hides an event that a step used, and a tick marks its true time" {
  set_time_limit(480s)
  search = each(
    "turn-5_shift-30_slip-30_traction-30_obstacle-30_stop-30",
    "turn-5_slip-30_no-restart-2_stop-30-obstacle_no-dock-30",
    "ramp-5_turn-30_slip-30_obstacle-30_stop-30_restart-30",
  )

  steps = link.read_steps(search) else panic("it's a sequence")
  runs = made_up_runs()
  tab = open_tab("/?steps={search}")
  if tab.count(css(".clue")) > 0 { tab.click(css(".clue:first-of-type")) }
  for width in [1400, 390] {
    tab.resize(width, 3000)
    for id in tab.texts(css(".matches .id"))[..6] {
      check_lane(tab, runs.first_where(run => "#{run.id}" == id) else panic("it's a run"), steps)
    }
  }
}

fn listed_lane(tab: BrowserTab, id: Int) -> Drawing { Drawing(tab, "{row(id)} .lane", row(id)) }

fn replayed_lane(tab: BrowserTab, id: Int) -> Drawing {
  attempt = "{opened(id)} .replayed"
  Drawing(tab, "{attempt} .lane", attempt)
}

test "traction control just after a twin's slip is in sight, and so is a load shift amid chatter" {
  set_time_limit(120s)
  var rows: List<Text> = ["10,turn", "12,slip", "12.04,traction", "60,delivered"]
  var badges: List<Text> = [
    ".kind-turn", ".used > .kind-slip", ".kind-traction", ".absent.kind-stop",
  ]
  if each(false, true) {
    rows += List.filled_by(50, i => "{(121 + i) / 10}.{(121 + i) % 10},slip") + ["12.05,shift"]
    badges.push(".kind-shift")
  }

  tab = open_tall_tab("/", each(1400, 390))
  stalled = rows_of("A", ["10,turn", "12,slip", "15,stop", "60,rescued"])
  open_logs(tab, file_of(stalled + rows_of("B", rows)))
  expect tab.texts(css(".matches .id")) == ["A", "B"]
  for badge in badges { listed_lane(tab, 1).expect_in_sight(badge) }
  tab.click(css(row(1)))
  for badge in badges { replayed_lane(tab, 1).expect_in_sight(badge) }
}

test "a stop at a deadline isn't behind the crossed badge" {
  set_time_limit(120s)
  tab = open_tall_tab("/?steps=slip-5_no-traction-4", each(1400, 390))
  expect totals(tab) == ["114", "70", "416"] and tab.count(css(".spotlit")) == 0
  for _ in 0..20 {
    if tab.count(css(row(1130))) == 0 { tab.scroll_by(css(".results"), 0.0, 1500.0) }
  }

  // Pointing at a badge may scroll the page, so the lane is measured afresh for each.
  for badge in [".kind-stop", ".absent.kind-traction"] {
    listed_lane(tab, 1130).expect_in_sight(badge)
  }
}

test "nor is a slip that came just too late" {
  tab = open_tall_tab("/", 1400)
  open_logs(tab, file_of(rows_of("A", ["10,turn", "13.04,slip", "59.971,delivered"])))
  tab.click("Ruled out 1")
  lane = listed_lane(tab, 0)
  for badge in [".bystander > .kind-slip", ".absent.kind-slip"] { lane.expect_in_sight(badge) }
}

const explaining = ":is(.used, .spoiler, .deadline) > *"

fn check_list(tab: BrowserTab, runs: [Run]) {
  listed = tab.texts(css(".lanes .id")).map(name => runs[name.to_int() else panic("it's an id")])
  (lanes, zeros) = (boxes(tab, ".lanes .lane"), boxes(tab, ".lanes .rule"))
  drawing = Drawing(tab, ".lanes", ".results")
  expect drawing.in_sight(explaining).size == tab.count(css(".lanes {explaining}"))
  for kind in Kind.all {
    seen = drawing.in_sight(".kind-{kind.name}:not(.absent)")
    for index, run in listed {
      expect seen.count(it => it.overlaps(lanes[index])) >= fewest_in_sight(run.log.events, kind)
    }
  }

  (ticks, scale) = (boxes(tab, ".lanes .tick"), pixels_per_millisecond(tab))
  for index, run in listed {
    own = ticks.filter(it => it.overlaps(lanes[index])).map(it => it.x + it.width / 2.0)
    ticked = run.log.events.filter(event => {
      own.any(x => (x - zeros[index].x - scale * F64(event.at - 10_000)).abs() < 1.0)
    })

    for kind in Kind.all {
      expect ticked.count(it => it.kind == kind) >= fewest_in_sight(run.log.events, kind)
    }
  }
}

test "however events crowd, each lane has in sight what it should, with ticks at their times" {
  set_time_limit(240s)
  width = each(1400, 390, 320)
  var rng = random.new(width), runs = List<Run>()
  for id in 0..36 {
    runs.push(bursty_run(edit rng, id, [3, 7, 8, 9, 25, 90][id % 6]))
  }

  tab = open_tall_tab("/?steps=turn-5_slip-3_no-dock-1_no-help-1_no-ramp-2_stop-5-obstacle", width)
  open_logs(tab, write_logs(runs))
  expect not totals(tab).has("0")
  for place in 1..=3 {
    tab.click(css("[role=tab]:nth-child({place})"))
    check_list(tab, runs)
  }
}

// Six slips make a match, among events of every kind, and only the matches' load shifts are a clue.
test "the fullest lane fits the narrowest screen, with a clue picked out" {
  set_time_limit(120s)
  others = Kind.all.filter(kind => kind is not :slip | :shift).map(kind => "1,{kind.name}")
  shifts: List<Text> = List.filled(10, "1,shift")
  rows = List.filled_by(10, run => run).flat_map(run => {
    own: List<Text> = if run < 5 { List.filled(6, "1,slip") + others + shifts } else { ["1,slip"] }
    rows_of("{run}", own + ["60,delivered"])
  })

  tab = open_tall_tab("/?steps=slip-5_slip-1_slip-1_slip-1_slip-1_slip-1", 320)
  open_logs(tab, file_of(rows))
  tab.click(css(".clue.kind-shift"))
  tab.click(css(row(0)))
  lane = replayed_lane(tab, 0)
  expect lane.in_sight(".used > *").size == 6 and lane.in_sight(".spotlit > *").size == 10
  expect lane.in_sight(".faint").size == others.size
}
