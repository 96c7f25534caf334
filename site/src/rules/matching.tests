import ./runs { Event, Kind }
import ./samples { event, log_of, no, stall }

fn verdict_on(log: Str, steps: [Step]) -> Verdict { search(log_of(log), steps).verdict(steps) }

test "a match gives the event that each step used" {
  log = log_of("ramp 5, turn 10, shift 15, slip 20, stop 50, end 200")
  expect search(log, stall()) == Finding { furthest: [1, 3, 4] }
}

test "events in the wrong order don't match" {
  expect verdict_on("slip 10, turn 20, stop 30, end 200", stall()) == :ruled_out
}

test "one event can't stand for two steps" {
  twice = [event(:slip), event(:slip)]
  expect verdict_on("slip 10, end 200", twice) == :ruled_out
  expect search(log_of("slip 10, slip 10, end 200"), twice).furthest == [0, 1]
}

test "a failed early attempt doesn't hide a later match" {
  log = log_of("turn 10, slip 20, obstacle 25, stop 30, turn 300, slip 310, stop 320, end 500")
  expect search(log, stall()).furthest == [4, 5, 6]
}

test "a second slip after the same turn is tried when the first leads nowhere" {
  expect search(log_of("turn 0, slip 5, slip 30, stop 75, end 200"), stall()).furthest == [0, 2, 3]
}

test "an earlier event is tried when the nearest one leads nowhere" {
  steps = [event(:turn), no(:ramp, 2), event(:slip)]
  log = log_of("turn 0, turn 15, ramp 30, slip 40, end 200")
  expect search(log, steps).furthest == [0, 0, 3]
}

test "a log that ends too soon proves neither an absence nor a miss" {
  stuck = [event(:stop), no(:restart, 10)]
  expect verdict_on("stop 20, end 120", stuck) == :matched
  expect verdict_on("stop 20, end 119", stuck) == :undecided
  expect verdict_on("turn 10, slip 20, end 70", stall()) == :ruled_out
  expect verdict_on("turn 10, slip 20, end 69", stall()) == :undecided
}

test "a short log still rules out an attempt that it saw spoiled" {
  expect verdict_on("stop 20, restart 30, end 40", [event(:stop), no(:restart, 10)]) == :ruled_out
  expect verdict_on("turn 0, slip 20, obstacle 25, end 40", stall()) == :ruled_out
}

test "an unfinished attempt counts even if another got further" {
  finding = search(log_of("turn 10, slip 20, turn 190, end 200"), stall())
  expect finding == Finding { furthest: [0, 1], unfinished: [2] }
}

test "a sequence that begins with an absence counts from the start of the run" {
  expect verdict_on("turn 51, end 60", [no(:turn, 5)]) == :matched
  expect verdict_on("turn 50, end 60", [no(:turn, 5)]) == :ruled_out
  expect verdict_on("end 49", [no(:turn, 5)]) == :undecided
}

test "an empty log has no events to match" { expect verdict_on("end 0", stall()) == :ruled_out }

// Few kinds and short gaps make for logs that are full of ties, repeats and exact limits.
type Few = Int where 0 <= it <= 2
data DrawnStep { kind: Few, is_absent: Bool, seconds: Few, without: Few? }

// A slow model, which tries every choice of events and returns the most steps that any passes.
fn most_steps(log: Log, steps: [Step], used: Int, time: Int) -> Int {
  step = steps.first() else return 0
  deadline = time + 10 * step.seconds
  later = log.events[used..]
  if step.is_absent {
    was_seen = later.any(it => it.kind == step.kind and it.at <= deadline)
    if was_seen or log.length < deadline { return 0 }
    return 1 + most_steps(log, steps[1..], used, time)
  }

  var most = 0
  for i, it in later {
    is_clear = later[..i].all(between => not step.without.has(between.kind))
    if it.kind == step.kind and (used == 0 or it.at <= deadline and is_clear) {
      most = max(most, 1 + most_steps(log, steps[1..], used + i + 1, it.at))
    }
  }

  most
}

test "the search gets as far as trying every choice does" (
  gaps: List<(Few, Few)>,
  tail: Few,
  drawn: List<DrawnStep>,
) {
  var events = List<Event>(), now = 0
  for (gap, kind) in gaps[..min(gaps.size, 12)] {
    now += 10 * gap
    events.push(Event { at: now, kind: Kind.all[kind] })
  }

  log = Log { events, length: now + 10 * tail }
  steps = drawn[..min(drawn.size, 5)].map(it => Step {
    kind: Kind.all[it.kind],
    is_absent: it.is_absent,
    seconds: it.seconds + 1,
    without: if it.without is some(kind) { [Kind.all[kind]] } else { [] },
  })

  expect search(log, steps).furthest.size == most_steps(log, steps, 0, 0)
}
