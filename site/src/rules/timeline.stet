// Lays out an attempt along a timeline. Every time here is in milliseconds from the attempt's
// first event, so that different runs line up.
import ./attempts { Attempt, each_attempt }
import ./matching { tip }
import ./narrowing { Outcome }
import ./runs { Kind, Log, ms_per_second, ms_per_tenth, start }
import ./steps { Step }
import ./times { nearest_tenths }

// The stretch of time that's shown.
pub data Window { from: Int, to: Int } where from < to

pub const lead_in = 3 * ms_per_second
const lead_out = 5 * ms_per_second

// The shortest window that has every one of these attempts, with some time on each side.
pub fn window_for(outcomes: [Outcome], steps: [Step]) -> Window {
  Window.around(outcomes.map(it => reach(it.run.log, steps, it.attempt)))
}

// The same, for all the attempts in these runs and not just those that explain their verdicts.
pub fn window_for_every_attempt(outcomes: [Outcome], steps: [Step]) -> Window {
  Window.around(outcomes.flat_map(it => {
    (each_attempt(it.run, steps) + [it.attempt]).map(attempt => reach(it.run.log, steps, attempt))
  }))
}

fn Window.around(reaches: [Int]) -> Window {
  longest = max(reaches.max() else 0, 2 * ms_per_second)
  Window { from: -lead_in, to: (longest + lead_out).ceil_div(ms_per_second) * ms_per_second }
}

// The last moment that the attempt looked at.
pub fn reach(log: Log, steps: [Step], attempt: Attempt) -> Int {
  spans(log, steps, attempt).map(span => span.to).max() else 0
}

// How far across the window a time is, from 0 to 100. A time outside it is at the nearer edge.
pub fn Window.percent(self, time: Int) -> F64 {
  100.0 * F64(time.clamp(@from, @to) - @from) / F64(@to - @from)
}

pub fn Window.has(self, time: Int) -> Bool { @from <= time <= @to }

// The whole tenth of a second that a replay shows, when it has played up to `now`.
pub fn Window.moment_at(self, now: F64) -> Int {
  nearest_tenths(now.to_int_clamped(@from, @to)) * ms_per_tenth
}

// A shorter gap than this is lost among the dots that show a robot standing still.
pub fn Window.least_gap(self) -> Int { (@to - @from).ceil_div(64) }

// Round times to label, with no more than `most` gaps across the window.
pub fn Window.ticks(self, most: Int) -> List<Int> {
  gaps = [1000, 2000, 5000, 10_000, 20_000, 30_000]
  gap = gaps.first_where(gap => gap * most >= @to - @from) else 60_000
  var times = List<Int>()
  for count in @from.ceil_div(gap)..@to.ceil_div(gap) { times.push(count * gap) }
  times
}

pub type Role = used | spoiler | bystander

pub data Mark { key place: Int, kind: Kind, at: Int, role: Role }

pub fn marks(log: Log, attempt: Attempt) -> List<Mark> {
  zero = attempt.zero(log)
  played = attempt.played_out()
  List.filled_by(log.events.size, place => {
    event = log.events[place]
    Mark { place, kind: event.kind, at: event.at - zero, role: role_of(place, played) }
  })
}

fn role_of(place: Int, attempt: Attempt) -> Role {
  if attempt.trail.has(place) { return :used }
  if attempt.fate == :spoiled(place) { :spoiler } else { :bystander }
}

// A lane has no room for more badges than these, besides those that explain its attempt.
pub const most_bystanders = 32
const most_picked_out = 10

// The marks in the window that get a badge. If there are too many, the kinds share the room, and
// one that has more than its share keeps the first in each stretch. So a rare event keeps its own.
pub fn badged(marks: [Mark], window: Window, spotlight: Kind? = none) -> List<Mark> {
  shown = marks.filter(mark => window.has(mark.at))
  var counts = List.filled(Kind.all.size, 0)
  for mark in shown {
    if mark.role == :bystander { counts[Int(mark.kind)] += 1 }
  }

  kinds = if counts.sum() > most_bystanders { counts.count(it => it > 0) } else { 1 }
  var last_stretch = List.filled(Kind.all.size, -1), kept = List<Mark>()
  for mark in shown {
    kind = Int(mark.kind)
    share = min(
      most_bystanders / kinds,
      if mark.kind == spotlight { most_picked_out } else { most_bystanders },
    )
    if mark.role == :bystander and counts[kind] > share {
      // The stretches cover all of the window's last tenth, so that its very end is in one.
      stretch = (mark.at - window.from) * share / (window.to - window.from + ms_per_tenth)
      if stretch == last_stretch[kind] { continue }
      last_stretch[kind] = stretch
    }

    kept.push(mark)
  }

  kept
}

// What a step found in the time that it looked at. An absence that outlasts the log is `unknown` if
// the attempt is waiting, and otherwise `uncovered`.
pub type Observation = arrived | absent | spoiled | unknown | uncovered

pub data Span { kind: Kind, from: Int, to: Int, observed: Observation }

// Returns a span for each step that the attempt waited on, including the one that it failed at.
// Only a waiting attempt has one that goes past the end of the log.
pub fn spans(log: Log, steps: [Step], attempt: Attempt) -> List<Span> {
  zero = attempt.zero(log)
  played = attempt.played_out()
  var found = List<Span>()
  for index, step in steps[..min(played.trail.size + 1, steps.size)] {
    from = tip(played.trail[..index])
    if from == start and not step.is_absent { continue }
    deadline = step.deadline(log, from)
    (end, observed) = match (played.trail.get(index), played.fate) {
      (some(to), _) if not step.is_absent => (Int(log.time_at(to)), Observation.arrived)
      (none, :spoiled(place)) => (Int(log.time_at(place)), Observation.spoiled)
      (none, :finished_first) => (Int(log.length), Observation.absent)
      _ if deadline <= log.length => (deadline, Observation.absent)
      _ if attempt.fate == :waiting => (deadline, Observation.unknown)
      else => (Int(log.length), Observation.uncovered)
    }

    found.push(Span { kind: step.kind, from: log.time_at(from) - zero, to: end - zero, observed })
  }

  found
}

// Whether a drawing of these events has enough of them in sight.
pub spec fn shows_enough(events: [Mark], in_sight: [Mark]) -> Bool {
  every event in events {
    (any seen in in_sight { seen.kind == event.kind })
      and if events.size <= 8 or event.role != :bystander { in_sight.has(event) }
  }
}

// Up to this many events are all kept in sight.
pub const few_events = 8

// The marks that have to stay in sight: the earliest few, those that explain the attempt, and the
// first of each kind.
pub fn essential(marks: [Mark], earliest: Size) -> List<Mark> {
  claim every index, mark in marks {
    (any first in marks[..index + 1] { first.kind == mark.kind and result.has(first) })
      and if index < earliest or mark.role != :bystander { result.has(mark) }
  }

  var kept = List<Mark>()
  for index, mark in marks {
    if index < earliest or mark.role != :bystander or not kept.any(it => it.kind == mark.kind) {
      kept.push(mark)
    }
  }

  kept
}

// A badge that has to stay in sight. It's for an event, or for the end of a span in which none
// came.
pub type Subject = event(Mark) | deadline(Span)

pub data Callout { kind: Kind, at: Int, subject: Subject }

pub fn Callout.mark(self) -> Mark? {
  if @subject is :event(mark) { mark } else { none }
}

// The badges in the window that a lane keeps in sight, from the earliest to the latest. Those of
// the kind that's picked out are among them.
pub fn callouts(marks: [Mark], spans: [Span], spotlight: Kind?, window: Window) -> List<Callout> {
  claim shows_enough(marks.filter(it => window.has(it.at)), result.filter_map(it => it.mark()))
  claim every span in spans {
    if span.observed is :absent | :unknown and window.has(span.to) {
      any callout in result { callout.subject == :deadline(span) }
    }
  }

  shown = marks.filter(it => window.has(it.at))
  needed = essential(shown, if shown.size <= few_events { few_events } else { 0 })
  spec promised = needed

  picked_out = if spotlight is none { [] } else { badged(shown, window, spotlight: spotlight) }
  events = (needed + picked_out.filter(it => it.kind == spotlight and not needed.has(it)))
    .sorted_by(it => it.place)
    .map(it => Callout { kind: it.kind, at: it.at, subject: :event(it) })
  prove every mark in promised {
    any callout in events { callout.mark() == mark }
  }

  deadlines = spans
    .filter(it => it.observed is :absent | :unknown and window.has(it.to))
    .map(it => Callout { kind: it.kind, at: it.to, subject: :deadline(it) })

  found = (events + deadlines).sorted_by(callout => callout.at)
  prove every mark in promised { found.filter_map(it => it.mark()).has(mark) }
  found
}

// The stretches of the log in which the robot was stopped, in the log's own time. Those with less
// than `least_gap` between them are joined.
pub fn standstills(log: Log, least_gap: Int = 0) -> List<(Int, Int)> {
  var found = List<(Int, Int)>()
  var since: Int? = none
  for event in log.events {
    if event.kind == :stop and since is none {
      is_joined = found.last() is some((_, end)) and event.at - end < least_gap
      since = if is_joined { found.pop()?.0 } else { event.at }
    }

    if event.kind == :restart and since.take() is some(stop) { found.push((stop, event.at)) }
  }

  if since is some(stop) { found.push((stop, log.length)) }
  found
}
