import ./narrowing { judge }
import ./samples { event, log_of, no, run_of, stall }
import ./trials { made_up_runs }

fn spans_in(log: Str, steps: [Step]) -> List<(Int, Int, Observation)> {
  outcome = judge(run_of(1, log), steps)
  spans(outcome.run.log, steps, outcome.attempt).map(span => (span.from, span.to, span.observed))
}

test "marks are timed from the attempt's first event, and show which were used" {
  outcome =
    judge(run_of(1, "ramp 80, turn 100, slip 120, obstacle 125, stop 130, end 300"), stall())
  expect marks(outcome.run.log, outcome.attempt).map(mark => (mark.at, mark.role))
    == [(-20, :bystander), (0, :used), (20, :used), (25, :spoiler), (30, :bystander)]
}

test "each step's span runs to its event, to what spoiled it, or else to its deadline" {
  stuck = stall() + [no(:restart, 10)]
  expect spans_in("turn 100, slip 120, stop 150, end 300", stuck)
    == [(0, 20, :arrived), (20, 50, :arrived), (50, 150, :absent)]
  expect spans_in("turn 100, slip 120, stop 150, restart 170, end 300", stuck)[2]
    == (50, 70, :spoiled)
  expect spans_in("turn 100, slip 120, end 300", stuck) == [(0, 20, :arrived), (20, 70, :absent)]
  expect spans_in("turn 100, slip 120, cut 130", stuck) == [(0, 20, :arrived), (20, 70, :unknown)]
  expect spans_in("turn 100, slip 120, end 130", stuck) == [(0, 20, :arrived), (20, 30, :absent)]
  expect spans_in("ramp 100, end 130", stuck) == []
  expect spans_in("ramp 100, end 130", [no(:turn, 4), event(:ramp)]) == [(-100, -60, :absent)]
}

test "an attempt that's bound to fail is drawn up to that failure" {
  steps = [event(:stop), no(:help, 30), event(:restart), no(:turn, 5)]
  onward: List<(Int, Int, Observation)> = [(0, 20, :arrived), (20, 40, :spoiled)]
  finished = spans_in("stop 0, restart 20, turn 40, end 90", steps)
  expect finished[0] == (0, 90, :uncovered) and finished[1..] == onward
  cut_off = spans_in("stop 0, restart 20, turn 40, cut 90", steps)
  expect cut_off[0] == (0, 300, :unknown) and cut_off[1..] == onward

  outcome = judge(run_of(1, "stop 0, restart 20, turn 40, end 90"), steps)
  expect marks(outcome.run.log, outcome.attempt).map(mark => mark.role) == [:used, :used, :spoiler]
}

test "the window has room for the longest attempt" {
  outcomes = ["turn 0, slip 10, stop 20, end 99", "turn 50, slip 80, stop 124, end 200"].map(
    log => judge(run_of(1, log), stall())
  )
  window = window_for(outcomes, stall())
  expect window == Window { from: -30, to: 130 }
  expect window.ticks(8) == [-20, 0, 20, 40, 60, 80, 100, 120]
  expect [-99, 10, 130, 999].map(time => window.percent(time)) == [0.0, 25.0, 100.0, 100.0]
}

test "a closer look has room for every attempt, and even the shortest window has 7 s after 0" {
  outcomes = [judge(run_of(1, "turn 0, slip 5, stop 10, turn 100, slip 130, end 300"), stall())]
  expect window_for(outcomes, stall()) == Window { from: -30, to: 70 }
  expect window_for_every_attempt(outcomes, stall()) == Window { from: -30, to: 130 }
}

test "the badges that have to stay in sight are in order, with the kind that's picked out" {
  steps = [event(:turn), no(:ramp, 1), event(:stop, without: [:obstacle])]
  log = "shift 10, turn 100, shift 105, slip 110, obstacle 120, stop 130, end 300"
  outcome = judge(run_of(1, log), steps)
  found = callouts(
    marks(outcome.run.log, outcome.attempt),
    spans(outcome.run.log, steps, outcome.attempt),
    :shift,
    Window { from: -30, to: 70 },
  )

  expect found.map(it => (it.kind, it.at))
    == [(:turn, 0), (:shift, 5), (:ramp, 10), (:obstacle, 20)]
}

test "a robot stands still from a stop until it restarts, or its log ends" {
  expect standstills(log_of("stop 10, restart 30, stop 50, help 70, end 90"))
    == [(10, 30), (50, 90)]
  expect standstills(log_of("stop 10, restart 30, stop 50, restart 70, end 90"))
    == [(10, 30), (50, 70)]
}

test "a stop while it's already standing begins nothing new" {
  expect standstills(log_of("restart 5, stop 10, stop 10, stop 20, restart 30, restart 40, end 90"))
    == [(10, 30)]
}

test "chatter is thinned to what a lane has room for, and hides no other event" {
  slips = List.filled_by(400, i => "slip {i / 4}").join(", ")
  outcome = judge(run_of(1, "turn 0, {slips}, ramp 99, ramp 99, stop 99, end 300"), stall())
  all = marks(outcome.run.log, outcome.attempt)
  window = Window { from: -30, to: 129 }

  // Three kinds get 10 stretches each, and the slips cross 8 of those.
  for spotlight in [Kind.ramp, :slip] {
    kept = badged(all, window, spotlight: spotlight)
    expect kept.filter(it => it.role == :used) == all.filter(it => it.role == :used)
    expect kept.count(it => it.kind == :ramp) == 2
    expect kept.count(it => it.kind == :slip and it.role == :bystander) == 8
  }
}

test "every event in the made-up trials keeps its badge" {
  for run in made_up_runs() {
    all = marks(run.log, Attempt { trail: [], fate: :never_began })
    for kind in Kind.all {
      expect badged(all, Window { from: 0, to: run.log.length }, spotlight: kind) == all
    }
  }
}

test "a kind that's picked out has ten badges at most, since those push the others aside" {
  all = List.filled_by(20, place => Mark { place, kind: :slip, at: place, role: :bystander })
  window = Window { from: 0, to: 19 }
  expect badged(all, window) == all and badged(all, window, spotlight: :slip).size == 10
}

test "standstills are joined only across a gap that's too short to see" {
  log = log_of("stop 10, restart 20, stop 22, restart 30, stop 33, restart 40, stop 40, end 90")
  expect standstills(log, least_gap: 3) == [(10, 30), (33, 90)]
}
