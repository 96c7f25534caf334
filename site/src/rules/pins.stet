// Places the replay's pins on the floor. Nothing here knows how many pixels the floor has, so
// lengths are in hundredths of the room that a pin needs, and the style sheet keeps a pin within
// that.
import ./badges { shows_enough }
import ./route { Area, Route, aspect }
import ./timeline { Mark, Window }

pub const pin_room = 100
pub const floor_width = 17 * pin_room

pub data Spot { x: Int, y: Int }

const floor_height = (F64(floor_width) / aspect).to_int() else panic("the floor has a height")

// Pins get the whole rows that fit, except the last, where the caption is.
const pin_rows = floor_height / pin_room - 1

// Where a pin's middle may be.
const top_left = Spot { x: pin_room / 2, y: pin_room / 2 }
const bottom_right = Spot { x: floor_width - pin_room / 2, y: pin_rows * pin_room - pin_room / 2 }

// `happened` is the event's place on the route. A pin that's behind the others may be hidden.
pub data Pin { mark: Mark, happened: Spot, at: Spot, is_behind: Bool }

// The bounds are written out again, so that a change to the floor's shape can't move them
// unnoticed.
spec fn is_on_the_floor(spot: Spot) -> Bool { 50 <= spot.x <= 1650 and 50 <= spot.y <= 550 }

fn are_apart(a: Spot, b: Spot) -> Bool {
  claim result == ((a.x - b.x).abs() >= 100 or (a.y - b.y).abs() >= 100)

  max((a.x - b.x).abs(), (a.y - b.y).abs()) >= pin_room
}

spec fn are_spread_out(pins: [Pin]) -> Bool {
  every later, pin in pins {
    pin.is_behind
      or (is_on_the_floor(pin.at) and every earlier in 0..later {
        pins[earlier].is_behind or are_apart(pins[earlier].at, pin.at)
      })
  }
}

spec fn has_in_front(pins: [Pin], mark: Mark) -> Bool {
  any pin in pins { pin.mark == mark and not pin.is_behind }
}

// The pins for all of a replay, so that none has to move when a later one appears.
pub fn pins_for(marks: [Mark], window: Window, route: Route, area: Area) -> List<Pin> {
  spec events = marks.filter(mark => window.has(mark.at))
  claim are_spread_out(result)

  // However far the replay has got, it shows enough of the events that it has reached.
  claim every count in 0..=events.size {
    shows_enough(events[..count], events[..count].filter(mark => has_in_front(result, mark)))
  }

  chosen = badges.for_floor(marks, window)
  behind = chosen.behind.map(mark => {
    happened = spot_of(mark, route, area)
    Pin { mark, happened, at: above(happened), is_behind: true }
  })

  behind + spread_out(chosen.in_sight, route, area)
}

fn spread_out(marks: [Mark], route: Route, area: Area) -> List<Pin> {
  claim are_spread_out(result) and every mark in marks { has_in_front(result, mark) }

  var pins = List<Pin>()
  for mark in marks {
    happened = spot_of(mark, route, area)
    at = nearest_clear(above(happened), pins.map(pin => pin.at) + [happened])
    pins.push(Pin { mark, happened, at, is_behind: false })
  }

  pins
}

fn spot_of(mark: Mark, route: Route, area: Area) -> Spot {
  pose = route.pose_at(F64(mark.at))
  Spot { x: scaled(pose.x - area.x, area), y: scaled(pose.y - area.y, area) }
}

fn scaled(meters: F64, area: Area) -> Int {
  (meters / area.width * F64(floor_width)).round().to_int() else panic("a route is on the floor")
}

// Where a pin goes if nothing is in its way.
fn above(spot: Spot) -> Spot {
  claim is_on_the_floor(result)

  Spot {
    x: spot.x.clamp(top_left.x, bottom_right.x),
    y: (spot.y - pin_room).clamp(top_left.y, bottom_right.y),
  }
}

// There's always room. At most 25 pins are spread out: eight events, eleven more kinds and six
// steps. Of the 27 spots that are two pins apart, from the top left, each that's taken blocks only
// one.
fn nearest_clear(wanted: Spot, taken: [Spot]) -> Spot {
  proved require is_on_the_floor(wanted)
  claim is_on_the_floor(result) and every other in taken { are_apart(other, result) }

  if taken.all(other => are_apart(other, wanted)) { return wanted }
  var nearest: Spot? = none
  for y in top_left.y..=bottom_right.y by pin_room / 4 {
    for x in top_left.x..=bottom_right.x by pin_room / 4 {
      spot = Spot { x, y }
      if nearest is some(best) and detour(wanted, best) <= detour(wanted, spot) { continue }
      if taken.all(other => are_apart(other, spot)) { nearest = spot }
    }
  }

  nearest else panic("there's always room")
}

// A route runs mostly across the page, so moving sideways takes a pin toward another event's place.
fn detour(from: Spot, to: Spot) -> Int { 2 * (to.x - from.x).abs() + (to.y - from.y).abs() }
