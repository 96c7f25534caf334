// The made-up trials. They hide a fault for someone to find: a load that shifts in a turn tends to
// keep traction control from engaging, and a robot that slips without it tends to stall.
import random
import ./runs { Ending, Event, Kind, Log, Logbook, Milliseconds, Run, ms_per_tenth }

const run_count = 600
const first_id = 1001

// The seed is fixed, so that a shared link shows everyone the same runs.
const seed = 2027

const robots: List<Text> = ["Ada", "Bolt", "Cleo", "Dash", "Echo", "Fig", "Gus", "Hex"]

pub table Floor | label: Str {
  concrete      | "Concrete"
  epoxy         | "Epoxy"
  steel         | "Steel deck"
  rubber        | "Rubber mat"
}

pub table Load | label: Str {
  empty        | "Empty"
  light        | "Light"
  heavy        | "Heavy"
}

pub fn Floor.labeled(label: Str) -> Floor? { Floor.all.first_where(it => it.label == label) }

pub fn Load.labeled(label: Str) -> Load? { Load.all.first_where(it => it.label == label) }

table slip_chance(floor: Floor) -> F64 {
  :concrete => 0.1
  :epoxy    => 0.42
  :steel    => 0.22
  :rubber   => 0.03
}

table shift_chance(load: Load) -> F64 {
  :empty => 0.0
  :light => 0.1
  :heavy => 0.3
}

table dropout_chance(floor: Floor) -> F64 {
  :steel => 0.22
  else   => 0.07
}

// A robot that's partway through its run.
type Drive {
  rng: random.Rng,
  floor: Floor,
  load: Load,
  events: List<Event> = [],
  now: Milliseconds = 0,
  is_stranded: Bool = false,
}

pub fn made_up_logbook() -> Logbook {
  Logbook {
    runs: made_up_runs(),
    floors: Floor.all.map(it => "{it.label}"),
    loads: Load.all.map(it => "{it.label}"),
  }
}

pub fn made_up_runs() -> List<Run> { List.filled_by(run_count, index => made_up_run(index)) }

fn made_up_run(index: Int) -> Run {
  var rng = random.stream(seed, index)
  robot = robots[rng.below(robots.size)]
  floor = Floor.all[rng.below(Floor.all.size)]
  load = Load.all[rng.below(Load.all.size)]
  var drive = Drive { rng, floor, load }
  drive.follow_route()
  ending = drive.finish()
  log = Log { events: drive.events, length: drive.now }
  id = first_id + index
  Run { id, name: "#{id}", robot, floor: floor.label, load: load.label, ending, log }
}

// A time from `least` to `most` tenths of a second. The trials are timed in whole tenths.
fn Drive.delay(edit self, least: Size, most: Size) -> Milliseconds {
  ms_per_tenth * @rng.between(least, most)
}

// Logs an event, after such a delay.
fn Drive.record(edit self, kind: Kind, least: Size, most: Size) {
  @now += @delay(least, most)
  @events.push(Event { at: @now, kind })
}

fn Drive.follow_route(edit self) {
  for _ in 0..@rng.between(5, 8) {
    @now += @delay(55, 110)
    if @rng.chance(dropout_chance(@floor)) {
      @lose_signal()
    } else {
      match @rng.below(10) {
        0..=5 => @take_corner()
        6..=7 => @meet_obstacle()
        else => @climb_ramp()
      }
    }

    if @is_stranded { return }
  }

  @record(:dock, 70, 120)
}

fn Drive.take_corner(edit self) {
  @record(:turn, 0, 0)
  has_shifted = @rng.chance(shift_chance(@load))
  if has_shifted { @record(:shift, 6, 11) }
  if @rng.chance(slip_chance(@floor) + if has_shifted { 0.3 } else { 0.0 }) { @slip(has_shifted) }
}

fn Drive.climb_ramp(edit self) {
  @record(:ramp, 0, 0)
  if @rng.chance(shift_chance(@load) * 1.5) { @record(:shift, 8, 25) }
  if @rng.chance(slip_chance(@floor) * 0.5) { @slip(false) }
}

fn Drive.slip(edit self, has_shifted: Bool) {
  @record(:slip, 7, 24)
  if @rng.chance(0.12) { @record(:slip, 8, 20) }
  has_traction = @rng.chance(if has_shifted { 0.3 } else { 0.88 })
  if has_traction { @record(:traction, 6, 10) }
  if @rng.chance(0.12) {
    @now += @delay(7, 20)
    @meet_obstacle()
  } else if @rng.chance(if has_traction { 0.02 } else { 0.8 }) {
    @record(:stop, 12, 56)
    @recover(0.45)
  }
}

fn Drive.meet_obstacle(edit self) {
  @record(:obstacle, 0, 0)

  // Now and then the robot fails to brake, and more often when it's heavy.
  if @rng.chance(if @load == :heavy { 0.1 } else { 0.02 }) { return }
  @record(:stop, 7, 20)
  @recover(0.98)
}

fn Drive.lose_signal(edit self) {
  @record(:dropout, 0, 0)
  if @rng.chance(0.82) { return @record(:reconnect, 10, 60) }
  @record(:stop, 60, 80)
  if @rng.chance(0.4) { return @call_for_help() }
  @record(:reconnect, 30, 90)
  @record(:restart, 8, 20)
}

fn Drive.recover(edit self, chance: F64) {
  if @rng.chance(chance) { @record(:restart, 25, 110) } else { @call_for_help() }
}

fn Drive.call_for_help(edit self) {
  @record(:help, 110, 200)
  @is_stranded = true
}

// Ends the log. Some logs are cut off, often just after a jolt, and lose all that came later.
fn Drive.finish(edit self) -> Ending {
  if not @rng.chance(0.15) {
    @now += @delay(20, 40)
    return if @is_stranded { :rescued } else { :delivered }
  }

  jolts = @events.filter(event => event.kind is :slip | :stop)
  last = @rng.choice(jolts) else @events[0]
  end = last.at + @delay(3, 45)
  @events.retain(event => event.at <= end)
  @now = end
  :cut_off
}
