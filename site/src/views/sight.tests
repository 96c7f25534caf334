// Measures which badges can be seen, in a lane or on the replay's floor.
import test_tabs { BoundingBox, BrowserTab, css }

// A badge has a ring this wide in the page's color.
const outline = 1.5

fn covers(badge: BoundingBox, x: F64, y: F64, ring: F64) -> Bool {
  radius = badge.width / 2.0
  (x - badge.x - radius).hypot(y - badge.y - radius) <= radius + ring
}

// Points that are spread evenly over a badge.
fn points_on(badge: BoundingBox) -> List<(F64, F64)> {
  List
    .filled_by(100, i => {
      (across, down) = ((F64(i % 10) + 0.5) / 10.0, (F64(i / 10) + 0.5) / 10.0)
      (badge.x + across * badge.width, badge.y + down * badge.height)
    })
    .filter(((x, y)) => covers(badge, x, y, 0.0))
}

fn boxes(tab: BrowserTab, selector: Str) -> List<BoundingBox> {
  if tab.count(css(selector)) == 0 { [] } else { tab.bounding_boxes(css(selector)) }
}

// One drawing. A badge that's `.behind` the others is never counted, and hides none.
pub type Drawing { tab: BrowserTab, selector: Text, frame: BoundingBox, badges: List<BoundingBox> }

// Nothing can be seen outside `frame`.
pub fn Drawing.new(tab: BrowserTab, selector: Str, frame: Str) -> Drawing {
  Drawing {
    tab,
    selector,
    frame: tab.bounding_box(css(frame)),
    badges: boxes(tab, "{selector} :not(.behind) > .event"),
  }
}

// How many such badges would have at least half showing, even if all the others were on top.
pub fn Drawing.in_sight(self, which: Str) -> Int {
  boxes(@tab, "{@selector} :not(.behind) > .event:is({which})").count(badge => {
    points = points_on(badge)
    seen = points.count(((x, y)) => {
      @frame.x <= x <= @frame.x + @frame.width
        and @frame.y <= y <= @frame.y + @frame.height
        and @badges.count(it => covers(it, x, y, outline)) == 1
    })

    2 * seen >= points.size
  })
}

// Fails unless there's one such badge, it's in sight, and the browser has nothing over its middle.
pub fn Drawing.expect_in_sight(self, which: Str) {
  expect @in_sight(which) == 1
  target = css("{@selector} :not(.behind) > .event:is({which})")
  box = @tab.bounding_box(target)
  @tab.point_at(target, box.width / 2.0, box.height / 2.0)
}
