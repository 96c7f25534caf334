import ./narrowing { judge }
import ./samples { event, log_of, no, run_of, turn_slip_stop }

fn spans_in(log: Str, steps: [Step]) -> List<(Int, Int, Observation)> {
  outcome = judge(run_of(1, log), steps)
  spans(outcome.run.log, steps, outcome.attempt).map(span => (span.from, span.to, span.observed))
}

test "marks are timed from the attempt's first event, and show which were used" {
  outcome = judge(
    run_of(1, "ramp 8000, turn 10_000, slip 12_000, obstacle 12_500, stop 13_000, rescued 30_000"),
    turn_slip_stop(),
  )
  expect marks(outcome.run.log, outcome.attempt).map(mark => (mark.at, mark.role))
    == [(-2000, :bystander), (0, :used), (2000, :used), (2500, :spoiler), (3000, :bystander)]
}

test "each step's span runs to its event, to what spoiled it, or else to its deadline" {
  stuck = turn_slip_stop() + [no(:restart, 10)]
  expect spans_in("turn 10_000, slip 12_000, stop 15_000, rescued 30_000", stuck)
    == [(0, 2000, :arrived), (2000, 5000, :arrived), (5000, 15_000, :absent)]
  expect spans_in("turn 10_000, slip 12_000, stop 15_000, restart 17_000, rescued 30_000", stuck)[2]
    == (5000, 7000, :spoiled)
  expect spans_in("turn 10_000, slip 12_000, rescued 30_000", stuck)
    == [(0, 2000, :arrived), (2000, 7000, :absent)]
  expect spans_in("turn 10_000, slip 12_000, cut_off 13_000", stuck)
    == [(0, 2000, :arrived), (2000, 7000, :unknown)]
  expect spans_in("turn 10_000, slip 12_000, rescued 13_000", stuck)
    == [(0, 2000, :arrived), (2000, 3000, :absent)]
  expect spans_in("ramp 10_000, rescued 13_000", stuck) == []
  expect spans_in("ramp 10_000, rescued 13_000", [no(:turn, 4), event(:ramp)])
    == [(-10_000, -6000, :absent)]
}

test "an attempt that's bound to fail is drawn up to that failure" {
  steps = [event(:stop), no(:help, 30), event(:restart), no(:turn, 5)]
  onward: List<(Int, Int, Observation)> = [(0, 2000, :arrived), (2000, 4000, :spoiled)]
  finished = spans_in("stop 0, restart 2000, turn 4000, rescued 9000", steps)
  expect finished[0] == (0, 9000, :uncovered) and finished[1..] == onward
  cut_off = spans_in("stop 0, restart 2000, turn 4000, cut_off 9000", steps)
  expect cut_off[0] == (0, 30_000, :unknown) and cut_off[1..] == onward

  outcome = judge(run_of(1, "stop 0, restart 2000, turn 4000, rescued 9000"), steps)
  expect marks(outcome.run.log, outcome.attempt).map(mark => mark.role) == [:used, :used, :spoiler]
}

test "the window has room for the longest attempt" {
  outcomes = [
    "turn 0, slip 1000, stop 2000, rescued 9900",
    "turn 5000, slip 8000, stop 12_400, rescued 20_000",
  ].map(log => judge(run_of(1, log), turn_slip_stop()))
  window = window_for(outcomes, turn_slip_stop())
  expect window == Window { from: -3000, to: 13_000 }
  expect window.ticks(8) == [-2000, 0, 2000, 4000, 6000, 8000, 10_000, 12_000]
  expect [-9900, 1000, 13_000, 99_900].map(time => window.percent(time))
    == [0.0, 25.0, 100.0, 100.0]
}

test "a closer look has room for every attempt, and even the shortest window has 7 s after 0" {
  outcomes = [
    judge(
      run_of(1, "turn 0, slip 500, stop 1000, turn 10_000, slip 13_000, rescued 30_000"),
      turn_slip_stop(),
    ),
  ]
  expect window_for(outcomes, turn_slip_stop()) == Window { from: -3000, to: 7000 }
  expect window_for_every_attempt(outcomes, turn_slip_stop()) == Window { from: -3000, to: 13_000 }
}

test "a replay shows the nearest tenth, on either side of 0" {
  window = Window { from: -3000, to: 7000 }
  expect [-3000.0, -50.0, -49.9, 49.9, 50.0, 2370.0, 7000.0].map(now => window.moment_at(now))
    == [-3000, -100, 0, 0, 100, 2400, 7000]
}

test "a robot stands still from a stop until it restarts, or its log ends" {
  expect standstills(log_of("stop 1000, restart 3000, stop 5000, help 7000, end 9000"))
    == [(1000, 3000), (5000, 9000)]
  expect standstills(log_of("stop 1000, restart 3000, stop 5000, restart 7000, end 9000"))
    == [(1000, 3000), (5000, 7000)]
}

test "a stop while it's already standing begins nothing new" {
  expect standstills(
    log_of("restart 500, stop 1000, stop 1000, stop 2000, restart 3000, restart 4000, end 9000")
  ) == [(1000, 3000)]
}

test "standstills are joined only across a gap that's too short to see" {
  log = log_of(
    "stop 1000, restart 2000, stop 2200, restart 3000, stop 3300, restart 4000, stop 4000, end 9000"
  )
  expect standstills(log, least_gap: 300) == [(1000, 3000), (3300, 9000)]
}
