// Lays out an attempt along a timeline. Every time here is in milliseconds from the attempt's
// first event, so that different runs line up.
import ./attempts { Attempt, each_attempt }
import ./matching { tip }
import ./narrowing { Outcome }
import ./runs { Kind, Log, ms_per_second, ms_per_tenth, start }
import ./steps { Step }
import ./times { nearest_tenths }

// The stretch of time that's shown.
pub data Window { from: Int, to: Int } where from < to

pub const lead_in = 3 * ms_per_second
const lead_out = 5 * ms_per_second

// The shortest window that has every one of these attempts, with some time on each side.
pub fn window_for(outcomes: [Outcome], steps: [Step]) -> Window {
  Window.around(outcomes.map(it => reach(it.run.log, steps, it.attempt)))
}

// The same, for all the attempts in these runs and not just those that explain their verdicts.
pub fn window_for_every_attempt(outcomes: [Outcome], steps: [Step]) -> Window {
  Window.around(outcomes.flat_map(it => {
    (each_attempt(it.run, steps) + [it.attempt]).map(attempt => reach(it.run.log, steps, attempt))
  }))
}

fn Window.around(reaches: [Int]) -> Window {
  longest = max(reaches.max() else 0, 2 * ms_per_second)
  Window { from: -lead_in, to: (longest + lead_out).ceil_div(ms_per_second) * ms_per_second }
}

// The last moment that the attempt looked at.
pub fn reach(log: Log, steps: [Step], attempt: Attempt) -> Int {
  spans(log, steps, attempt).map(span => span.to).max() else 0
}

// How far across the window a time is, from 0 to 100. A time outside it is at the nearer edge.
pub fn Window.percent(self, time: Int) -> F64 {
  100.0 * F64(time.clamp(@from, @to) - @from) / F64(@to - @from)
}

pub fn Window.has(self, time: Int) -> Bool { @from <= time <= @to }

// The whole tenth of a second that a replay shows, when it has played up to `now`.
pub fn Window.moment_at(self, now: F64) -> Int {
  nearest_tenths(now.to_int_clamped(@from, @to)) * ms_per_tenth
}

// A shorter gap than this is lost among the dots that show a robot standing still.
pub fn Window.least_gap(self) -> Int { (@to - @from).ceil_div(64) }

// Round times to label, with no more than `most` gaps across the window.
pub fn Window.ticks(self, most: Int) -> List<Int> {
  gaps = [1000, 2000, 5000, 10_000, 20_000, 30_000]
  gap = gaps.first_where(gap => gap * most >= @to - @from) else 60_000
  var times = List<Int>()
  for count in @from.ceil_div(gap)..@to.ceil_div(gap) { times.push(count * gap) }
  times
}

pub type Role = used | spoiler | bystander

pub data Mark { key place: Int, kind: Kind, at: Int, role: Role }

pub fn marks(log: Log, attempt: Attempt) -> List<Mark> {
  zero = attempt.zero(log)
  played = attempt.played_out()
  List.filled_by(log.events.size, place => {
    event = log.events[place]
    Mark { place, kind: event.kind, at: event.at - zero, role: role_of(place, played) }
  })
}

fn role_of(place: Int, attempt: Attempt) -> Role {
  if attempt.trail.has(place) { return :used }
  if attempt.fate == :spoiled(place) { :spoiler } else { :bystander }
}

// What a step found in the time that it looked at. An absence that outlasts the log is `unknown` if
// the attempt is waiting, and otherwise `uncovered`.
pub type Observation = arrived | absent | spoiled | unknown | uncovered

pub data Span { kind: Kind, from: Int, to: Int, observed: Observation }

// Returns a span for each step that the attempt waited on, including the one that it failed at.
// Only a waiting attempt has one that goes past the end of the log.
pub fn spans(log: Log, steps: [Step], attempt: Attempt) -> List<Span> {
  zero = attempt.zero(log)
  played = attempt.played_out()
  var found = List<Span>()
  for index, step in steps[..min(played.trail.size + 1, steps.size)] {
    from = tip(played.trail[..index])
    if from == start and not step.is_absent { continue }
    deadline = step.deadline(log, from)
    (end, observed) = match (played.trail.get(index), played.fate) {
      (some(to), _) if not step.is_absent => (Int(log.time_at(to)), Observation.arrived)
      (none, :spoiled(place)) => (Int(log.time_at(place)), Observation.spoiled)
      (none, :finished_first) => (Int(log.length), Observation.absent)
      _ if deadline <= log.length => (deadline, Observation.absent)
      _ if attempt.fate == :waiting => (deadline, Observation.unknown)
      else => (Int(log.length), Observation.uncovered)
    }

    found.push(Span { kind: step.kind, from: log.time_at(from) - zero, to: end - zero, observed })
  }

  found
}

// The stretches of the log in which the robot was stopped, in the log's own time. Those with less
// than `least_gap` between them are joined.
pub fn standstills(log: Log, least_gap: Int = 0) -> List<(Int, Int)> {
  var found = List<(Int, Int)>()
  var since: Int? = none
  for event in log.events {
    if event.kind == :stop and since is none {
      is_joined = found.last() is some((_, end)) and event.at - end < least_gap
      since = if is_joined { found.pop()?.0 } else { event.at }
    }

    if event.kind == :restart and since.take() is some(stop) { found.push((stop, event.at)) }
  }

  if since is some(stop) { found.push((stop, log.length)) }
  found
}
