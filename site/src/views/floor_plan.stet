// A robot on the warehouse floor, seen from above, at one moment of a replay.
import ../rules/narrowing { Outcome }
import ../rules/pins { Pin, floor_width, pin_room, pins_for }
import ../rules/route { Area, Pose, Route, Status, status_at }
import ../rules/timeline { Window }
import ../rules/trials { Floor, Load }
import ./chips { Badge }

// A slip shakes the robot, and marks the floor, for this many milliseconds.
const slip_time = 800

pub view FloorPlan(
  outcome: Outcome,
  route: Route,
  area: Area,
  shelves: List<Area>,
  window: Window,
  now: F64,
) {
  live pins = pins_for(timeline.marks(outcome.run.log, outcome.attempt), window, route, area)
  live moment = window.moment_at(now)
  live past = @pins.filter(pin => pin.mark.at <= @moment)
  live slips = @past.map(pin => pin.mark).filter(mark => mark.kind == :slip)
  live status = status_at(outcome.run.log, outcome.attempt.zero(outcome.run.log) + @moment)
  live is_slipping = @slips.any(mark => @moment < mark.at + slip_time)

  // A floor or a load that the made-up trials don't have is drawn as the plainest that they do.
  floor = Floor.labeled(outcome.run.floor) else Floor.concrete
  load = Load.labeled(outcome.run.load) else Load.light

  <figure class="plan floor-{floor.name}">
    <svg viewBox="{area.x} {area.y} {area.width} {area.height}" aria-hidden="true">
      <Shelves shelves={shelves}/>
      <polyline class="ahead" points={route.points(@moment, window.to)}/>
      <polyline class="driven" points={route.points(window.from, @moment)}/>
      for mark in @slips {
        <polyline class="skid" points={route.points(mark.at, min(mark.at + slip_time, @moment))}/>
      }
      <Stems pins={@past} area={area}/>
      <Robot
        pose={route.pose_at(now)}
        wobble={if @is_slipping and @status == :driving { 16.0 * (now * 0.016).sin() } else { 0.0 }}
        load={load}
        status={@status}
      />
    </svg>
    <Pins pins={@past} area={area}/>
    <figcaption class={@status.name}>{@status.label}</figcaption>
  </figure>
}

// A long route has thousands of shelves around it, so they're all one shape.
view Shelves(shelves: List<Area>) {
  <path class="shelf" d={shelves.map(shelf => outline(shelf, 0.08)).join("")}/>
  <path class="carton" d={cartons_on(shelves).map(carton => outline(carton, 0.05)).join("")}/>
}

fn cartons_on(shelves: [Area]) -> List<Area> {
  var cartons = List<Area>()
  for index, shelf in shelves {
    for slot in 0..3 {
      if (index * 7 + slot * 3) % 5 == 0 { continue }
      (x, y) = (shelf.x + 0.15 + 0.67 * F64(slot), shelf.y + 0.17)
      cartons.push(Area { x, y, width: 0.56, height: 0.56 })
    }
  }

  cartons
}

// It leaves room for a stroke of this radius, which rounds the corners.
fn outline(box: Area, radius: F64) -> Text {
  (width, height) =
    ((box.width - 2.0 * radius).to_fixed(2), (box.height - 2.0 * radius).to_fixed(2))
  "M{(box.x + radius).to_fixed(2)} {(box.y + radius).to_fixed(2)}h{width}v{height}h-{width}z"
}

view Robot(pose: Pose, wobble: F64, load: Load, status: Status) {
  <g
    class="robot {status.name}"
    transform="translate({pose.x} {pose.y}) rotate({pose.heading + wobble})"
  >
    <circle class="glow" r="1"/>
    <path class="beam" d="M0.5 -0.2 L1.9 -0.65 V0.65 L0.5 0.2 Z"/>
    <rect class="wheels" x="-0.28" y="-0.52" width="0.5" height="1.04" rx="0.08"/>
    <rect class="body" x="-0.58" y="-0.42" width="1.16" height="0.84" rx="0.22"/>
    <rect class="wheels" x="0.36" y="-0.22" width="0.1" height="0.44" rx="0.05"/>
    if load != :empty {
      side = if load == :heavy { 0.64 } else { 0.38 }
      <rect
        class="cargo"
        x={-0.1 - side / 2.0}
        y={-side / 2.0}
        width={side}
        height={side}
        rx="0.04"
      />
    }
  </g>
}

// A line from each pin that may have moved to where its event happened.
view Stems(pins: List<Pin>, area: Area) {
  <g transform="translate({area.x} {area.y}) scale({area.width / F64(floor_width)})">
    for pin in pins if not pin.is_behind key pin.mark.place {
      <line
        class="stem kind-{pin.mark.kind.name}"
        x1={pin.happened.x}
        y1={pin.happened.y}
        x2={pin.at.x}
        y2={pin.at.y}
      />
    }
  </g>
}

view Pins(pins: List<Pin>, area: Area) {
  for pin in pins key pin.mark.place {
    <span
      class="pin"
      class.behind={pin.is_behind}
      style.left="{percent(pin.at.x)}%"
      style.top="{percent(pin.at.y) * area.width / area.height}%"
      style.--room="{percent(pin_room)}%"
    >
      <Badge kind={pin.mark.kind}/>
    </span>
  }
}

// A length as a percentage of the floor's width.
fn percent(length: Int) -> F64 { 100.0 * F64(length) / F64(floor_width) }
