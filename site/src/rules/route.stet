// Sketches where a robot drove. A log has no positions, so this takes it to drive at a meter a
// second unless it's stopped, and to turn right and left by turns. As on a timeline, times count
// from the attempt's first event.
import ./runs { Log, ms_per_tenth }
import ./timeline { Window }

pub table Status | label: Str {
  unstarted      | "Not started yet"
  driving        | "Driving"
  stopped        | "Standing still"
  docked         | "Docked"
  unlogged       | "The log has ended"
}

// `time` is the log's own.
pub fn status_at(log: Log, time: Int) -> Status {
  if time < 0 { return :unstarted }
  if time > log.length { return :unlogged }
  latest = log.events.last_where(it => it.at <= time and it.kind is :stop | :restart | :dock)
  match latest?.kind {
    some(:stop) => :stopped
    some(:dock) => :docked
    else => :driving
  }
}

// A place in meters, with y running down the page, and a heading in degrees clockwise from east.
pub data Pose { x: F64, y: F64, heading: F64 }

// There's a pose for each tenth of a second in the window. At time 0, the robot is at (0, 0).
pub type Route { window: Window, pub readonly poses: List<Pose> }

const meters_per_tenth = 0.1
const degrees_per_tenth = 9.0
const east = 0.0
const north = -90.0

pub fn Route.new(log: Log, zero: Int, window: Window) -> Route {
  turns = log.events.filter(it => it.kind == :turn).map(it => it.at - zero)
  tenths = (window.to - window.from) / ms_per_tenth
  times = List.filled_by(tenths + 1, index => window.from + index * ms_per_tenth)

  // Most of a route should run across the page, so the robot heads east after time 0.
  heading_at = times.map(time => {
    turns_made = turns.count(at => at <= time) - turns.count(at => at <= 0)
    if turns_made % 2 == 0 { east } else { north }
  })

  var pose = Pose { x: 0.0, y: 0.0, heading: heading_at[0] }
  var poses = List<Pose>()
  for index, wanted in heading_at {
    poses.push(pose)
    if status_at(log, zero + times[index]) == :driving { pose.drive_toward(wanted) }
  }

  origin = poses[-window.from / ms_per_tenth]
  Route { window, poses: poses.map(it => Pose { ..it, x: it.x - origin.x, y: it.y - origin.y }) }
}

fn Pose.drive_toward(edit self, heading: F64) {
  @heading += (heading - @heading).clamp(-degrees_per_tenth, degrees_per_tenth)
  angle = @heading.to_radians()
  @x += meters_per_tenth * angle.cos()
  @y += meters_per_tenth * angle.sin()
}

fn Route.index_of(self, time: Int) -> Int {
  (time.clamp(@window.from, @window.to) - @window.from) / ms_per_tenth
}

// The time may fall between two tenths, so that a replay is smooth.
pub fn Route.pose_at(self, time: F64) -> Pose {
  tenths = time.floor().to_int_clamped(@window.from, @window.to).floor_div(ms_per_tenth)
  whole = tenths * ms_per_tenth
  (before, after) = (@poses[@index_of(whole)], @poses[@index_of(whole + ms_per_tenth)])
  part = (time - F64(whole)) / F64(ms_per_tenth)
  Pose {
    x: before.x + (after.x - before.x) * part,
    y: before.y + (after.y - before.y) * part,
    heading: before.heading + (after.heading - before.heading) * part,
  }
}

// The route between two times, as the points of an SVG polyline.
pub fn Route.points(self, from: Int, to: Int) -> Text {
  stretch = @poses[@index_of(from)..@index_of(max(from, to)) + 1]
  stretch.map(it => "{it.x.to_fixed(2)},{it.y.to_fixed(2)}").join(" ")
}

// A rectangle of the floor, in meters.
pub data Area { x: F64, y: F64, width: F64, height: F64 }

// The floor is this many times as wide as it's tall, which decides how many pins it has room for.
pub const aspect = 2.2

const margin = 1.5

// The badges for a route's events stand above it.
const headroom = 1.5

// The part of the floor to show, which has room for all of these routes.
pub fn area_around(routes: [Route]) -> Area {
  poses = routes.flat_map(route => route.poses)
  (left, right) = extent(poses.map(it => it.x))
  (highest, bottom) = extent(poses.map(it => it.y))
  top = highest - headroom
  width = max(right - left + 2.0 * margin, (bottom - top + 2.0 * margin) * aspect)
  height = width / aspect
  Area { x: (left + right - width) / 2.0, y: (top + bottom - height) / 2.0, width, height }
}

fn extent(values: [F64]) -> (F64, F64) { (values.min() else 0.0, values.max() else 0.0) }

// Shelves to fill the area, wherever they keep clear of every route.
pub fn shelves(area: Area, routes: [Route]) -> List<Area> {
  poses = routes.flat_map(route => route.poses)
  var found = List<Area>()
  for row in 0..(area.height / 2.0).to_int_clamped(0, 99) + 1 {
    for column in 0..(area.width / 2.3).to_int_clamped(0, 99) + 1 {
      (x, y) = (area.x + 2.3 * F64(column), area.y + 0.3 + 2.0 * F64(row))
      shelf = Area { x, y, width: 2.2, height: 0.9 }
      if not poses.any(pose => shelf.is_near(pose)) { found.push(shelf) }
    }
  }

  found
}

fn Area.is_near(self, pose: Pose) -> Bool {
  @x - 0.9 < pose.x < @x + @width + 0.9 and @y - 0.9 < pose.y < @y + @height + 0.9
}
