// Measures which badges can be seen, in a lane or on the replay's floor.
import random
import test_tabs { BoundingBox, BrowserTab, css, open_tab }
import ../page_helpers { center }
import ../rules/runs { Ending, Event, Kind, Log, Run }

pub fn open_tall_tab(address: Str, width: Int) -> BrowserTab {
  tab = open_tab(address)
  tab.set_reduced_motion(true)
  tab.resize(width, 3000)
  tab
}

// A badge has a ring this wide in the page's color.
const outline = 1.5

fn covers(badge: BoundingBox, x: F64, y: F64, ring: F64) -> Bool {
  radius = badge.width / 2.0
  (x - badge.x - radius).hypot(y - badge.y - radius) <= radius + ring
}

// Points that are spread evenly over a badge.
fn points_on(badge: BoundingBox) -> List<(F64, F64)> {
  List
    .filled_by(100, i => {
      (across, down) = ((F64(i % 10) + 0.5) / 10.0, (F64(i / 10) + 0.5) / 10.0)
      (badge.x + across * badge.width, badge.y + down * badge.height)
    })
    .filter(((x, y)) => covers(badge, x, y, 0.0))
}

pub fn boxes(tab: BrowserTab, selector: Str) -> List<BoundingBox> {
  if tab.count(css(selector)) == 0 { [] } else { tab.bounding_boxes(css(selector)) }
}

// One drawing. A badge that's `.behind` the others is never counted, and hides none.
pub type Drawing { tab: BrowserTab, selector: Text, frame: BoundingBox, badges: List<BoundingBox> }

// Nothing can be seen outside `frame`.
pub fn Drawing.new(tab: BrowserTab, selector: Str, frame: Str) -> Drawing {
  Drawing {
    tab,
    selector,
    frame: tab.bounding_box(css(frame)),
    badges: boxes(tab, "{selector} :not(.behind) > .event"),
  }
}

// Those of these badges that would have at least half showing, even if all the others were on top.
pub fn Drawing.in_sight(self, which: Str) -> List<BoundingBox> {
  boxes(@tab, "{@selector} :not(.behind) > .event:is({which})").filter(badge => {
    points = points_on(badge)
    seen = points.count(((x, y)) => {
      @frame.x <= x <= @frame.x + @frame.width
        and @frame.y <= y <= @frame.y + @frame.height
        and @badges.count(it => covers(it, x, y, outline)) == 1
    })

    2 * seen >= points.size
  })
}

// Fails unless there's one such badge, it's in sight, and the browser has nothing over its middle.
pub fn Drawing.expect_in_sight(self, which: Str) {
  found = @in_sight(which)
  expect found.size == 1
  (target, box) = (css("{@selector} :not(.behind) > .event:is({which})"), found[0])
  @tab.point_at(target, box.width / 2.0, box.height / 2.0)
}

pub fn Drawing.expect_all_in_sight(self, which: Str) {
  expect @in_sight(which).size == @tab.count(css("{@selector} .event:is({which})"))
}

// How far apart the middles of two of a lane's badges are when neither covers any of the other.
const badge_width = 22.0

// Fails unless these badges are all in sight and don't overlap. Returns their middles, from the
// left.
pub fn Drawing.expect_side_by_side(self, which: Str) -> List<F64> {
  @expect_all_in_sight(which)
  var places = @in_sight(which).map(box => center(box))
  places.sort_with((a, b) => a < b)
  for i in 1..places.size { expect places[i] - places[i - 1] >= badge_width }
  places
}

// A run with one turn, at 10 s, and other events in a few bursts from 7 s to 17 s. So they're all
// in any window that's lined up on the turn.
pub fn bursty_run(edit rng: random.Rng, id: Int, size: Int) -> Run {
  bursts = [7000, 9900, 10_000, 11_000, 12_000, 13_000, 16_800]
  (from, to) = (rng.below(4), rng.between(4, 7))
  var events: List<Event> = [Event { at: 10_000, kind: :turn }]
  for _ in 1..size {
    at = bursts[from + rng.below(to - from)] + [0, 1, 40, 200][rng.below(4)]
    kind = if rng.chance(0.4) { Kind.slip } else { Kind.all[1 + rng.below(Kind.all.size - 1)] }
    events.push(Event { at, kind })
  }

  events.sort_by(event => event.at)
  ending = Ending.all[rng.below(3)]
  length = if ending == :cut_off { events[size - 1].at } else { 60_000 }
  Run { id, name: "{id}", robot: "K", floor: "F", load: "L", ending, log: Log { events, length } }
}

// How many badges of this kind have to be in sight, in a drawing of these events.
pub fn fewest_in_sight(events: [Event], kind: Kind) -> Int {
  count = events.count(event => event.kind == kind)
  if events.size <= 8 { count } else { min(count, 1) }
}
