import ./narrowing { judge }
import ./samples { event, log_of, no, run_of, turn_slip_stop }
import ./trials { made_up_runs }

fn spans_in(log: Str, steps: [Step]) -> List<(Int, Int, Observation)> {
  outcome = judge(run_of(1, log), steps)
  spans(outcome.run.log, steps, outcome.attempt).map(span => (span.from, span.to, span.observed))
}

test "marks are timed from the attempt's first event, and show which were used" {
  outcome = judge(
    run_of(1, "ramp 8000, turn 10_000, slip 12_000, obstacle 12_500, stop 13_000, rescued 30_000"),
    turn_slip_stop(),
  )
  expect marks(outcome.run.log, outcome.attempt).map(mark => (mark.at, mark.role))
    == [(-2000, :bystander), (0, :used), (2000, :used), (2500, :spoiler), (3000, :bystander)]
}

test "each step's span runs to its event, to what spoiled it, or else to its deadline" {
  stuck = turn_slip_stop() + [no(:restart, 10)]
  expect spans_in("turn 10_000, slip 12_000, stop 15_000, rescued 30_000", stuck)
    == [(0, 2000, :arrived), (2000, 5000, :arrived), (5000, 15_000, :absent)]
  expect spans_in("turn 10_000, slip 12_000, stop 15_000, restart 17_000, rescued 30_000", stuck)[2]
    == (5000, 7000, :spoiled)
  expect spans_in("turn 10_000, slip 12_000, rescued 30_000", stuck)
    == [(0, 2000, :arrived), (2000, 7000, :absent)]
  expect spans_in("turn 10_000, slip 12_000, cut_off 13_000", stuck)
    == [(0, 2000, :arrived), (2000, 7000, :unknown)]
  expect spans_in("turn 10_000, slip 12_000, rescued 13_000", stuck)
    == [(0, 2000, :arrived), (2000, 3000, :absent)]
  expect spans_in("ramp 10_000, rescued 13_000", stuck) == []
  expect spans_in("ramp 10_000, rescued 13_000", [no(:turn, 4), event(:ramp)])
    == [(-10_000, -6000, :absent)]
}

test "an attempt that's bound to fail is drawn up to that failure" {
  steps = [event(:stop), no(:help, 30), event(:restart), no(:turn, 5)]
  onward: List<(Int, Int, Observation)> = [(0, 2000, :arrived), (2000, 4000, :spoiled)]
  finished = spans_in("stop 0, restart 2000, turn 4000, rescued 9000", steps)
  expect finished[0] == (0, 9000, :uncovered) and finished[1..] == onward
  cut_off = spans_in("stop 0, restart 2000, turn 4000, cut_off 9000", steps)
  expect cut_off[0] == (0, 30_000, :unknown) and cut_off[1..] == onward

  outcome = judge(run_of(1, "stop 0, restart 2000, turn 4000, rescued 9000"), steps)
  expect marks(outcome.run.log, outcome.attempt).map(mark => mark.role) == [:used, :used, :spoiler]
}

test "the window has room for the longest attempt" {
  outcomes = [
    "turn 0, slip 1000, stop 2000, rescued 9900",
    "turn 5000, slip 8000, stop 12_400, rescued 20_000",
  ].map(log => judge(run_of(1, log), turn_slip_stop()))
  window = window_for(outcomes, turn_slip_stop())
  expect window == Window { from: -3000, to: 13_000 }
  expect window.ticks(8) == [-2000, 0, 2000, 4000, 6000, 8000, 10_000, 12_000]
  expect [-9900, 1000, 13_000, 99_900].map(time => window.percent(time))
    == [0.0, 25.0, 100.0, 100.0]
}

test "a closer look has room for every attempt, and even the shortest window has 7 s after 0" {
  outcomes = [
    judge(
      run_of(1, "turn 0, slip 500, stop 1000, turn 10_000, slip 13_000, rescued 30_000"),
      turn_slip_stop(),
    ),
  ]
  expect window_for(outcomes, turn_slip_stop()) == Window { from: -3000, to: 7000 }
  expect window_for_every_attempt(outcomes, turn_slip_stop()) == Window { from: -3000, to: 13_000 }
}

test "a replay shows the nearest tenth, on either side of 0" {
  window = Window { from: -3000, to: 7000 }
  expect [-3000.0, -50.0, -49.9, 49.9, 50.0, 2370.0, 7000.0].map(now => window.moment_at(now))
    == [-3000, -100, 0, 0, 100, 2400, 7000]
}

test "the badges that have to stay in sight are in order, with the kind that's picked out" {
  steps = [event(:turn), no(:ramp, 1), event(:stop, without: [:obstacle])]
  log = "shift 1000, turn 10_000, shift 10_500, slip 11_000, obstacle 12_000, stop 13_000, rescued 30_000"
  outcome = judge(run_of(1, log), steps)
  found = callouts(
    marks(outcome.run.log, outcome.attempt),
    spans(outcome.run.log, steps, outcome.attempt),
    :shift,
    Window { from: -3000, to: 7000 },
  )

  expect found.map(it => (it.kind, it.at))
    == [(:turn, 0), (:shift, 500), (:slip, 1000), (:ramp, 1000), (:obstacle, 2000), (:stop, 3000)]
}

test "past eight events, only the first of a kind has to be in sight, unless it's picked out" {
  all = List.filled_by(9, place => Mark { place, kind: :slip, at: 100 * place, role: :bystander })
  (whole, shorter) = (Window { from: 0, to: 800 }, Window { from: 1, to: 800 })
  expect callouts(all, [], none, shorter).size == 8
  expect callouts(all, [], none, whole).map(it => it.at) == [0]
  expect callouts(all, [], :slip, whole).size == 9
}

test "a robot stands still from a stop until it restarts, or its log ends" {
  expect standstills(log_of("stop 1000, restart 3000, stop 5000, help 7000, end 9000"))
    == [(1000, 3000), (5000, 9000)]
  expect standstills(log_of("stop 1000, restart 3000, stop 5000, restart 7000, end 9000"))
    == [(1000, 3000), (5000, 7000)]
}

test "a stop while it's already standing begins nothing new" {
  expect standstills(
    log_of("restart 500, stop 1000, stop 1000, stop 2000, restart 3000, restart 4000, end 9000")
  ) == [(1000, 3000)]
}

test "chatter is thinned to what a lane has room for, and hides no other event" {
  slips = List.filled_by(400, i => "slip {100 * (i / 4)}").join(", ")
  outcome = judge(
    run_of(1, "turn 0, {slips}, ramp 9900, ramp 9900, stop 9900, rescued 30_000"),
    turn_slip_stop(),
  )
  all = marks(outcome.run.log, outcome.attempt)
  window = Window { from: -3000, to: 12_900 }

  // Three kinds get 10 stretches each, and the slips cross 8 of those.
  for spotlight in [Kind.ramp, :slip] {
    kept = badged(all, window, spotlight: spotlight)
    expect kept.filter(it => it.role == :used) == all.filter(it => it.role == :used)
    expect kept.count(it => it.kind == :ramp) == 2
    expect kept.count(it => it.kind == :slip and it.role == :bystander) == 8
  }
}

test "every event in the made-up trials keeps its badge" {
  for run in made_up_runs() {
    all = marks(run.log, Attempt { trail: [], fate: :never_began })
    for kind in Kind.all {
      expect badged(all, Window { from: 0, to: run.log.length }, spotlight: kind) == all
    }
  }
}

test "a kind that's picked out has ten badges at most, since those push the others aside" {
  all = List.filled_by(20, place => Mark { place, kind: :slip, at: 100 * place, role: :bystander })
  window = Window { from: 0, to: 1900 }
  expect badged(all, window) == all and badged(all, window, spotlight: :slip).size == 10
}

test "standstills are joined only across a gap that's too short to see" {
  log = log_of(
    "stop 1000, restart 2000, stop 2200, restart 3000, stop 3300, restart 4000, stop 4000, end 9000"
  )
  expect standstills(log, least_gap: 300) == [(1000, 3000), (3300, 9000)]
}
