import random
import ./generated { crowded_run, few_kinds, sequence_of }
import ./model
import ./narrowing { judge }
import ./samples { event, no, run_of, turn_slip_stop }

test "each turn begins an attempt of its own" {
  run = run_of(
    1,
    "turn 0, turn 10_000, slip 11_000, obstacle 11_500, stop 12_000, "
      + "turn 20_000, slip 21_000, stop 22_000, turn 29_000, cut_off 30_000",
  )
  expect each_attempt(run, turn_slip_stop()) == [
    Attempt { trail: [0], fate: :missed },
    Attempt { trail: [1, 2], fate: :spoiled(3) },
    Attempt { trail: [5, 6, 7], fate: :completed },
    Attempt { trail: [8], fate: :waiting },
  ]
}

test "a log without the first event has no attempts" {
  expect each_attempt(run_of(1, "slip 1000, rescued 9000"), turn_slip_stop()) == []
}

test "an absence at the front begins with the run, so it's listed even if it doesn't pass" {
  steps = [no(:ramp, 1), no(:stop, 30), event(:turn)]
  expect each_attempt(run_of(1, "turn 5000, rescued 18_800"), steps)
    == [Attempt { trail: [start], fate: :waiting }]
  expect each_attempt(run_of(1, "ramp 1000, turn 5000, rescued 40_000"), steps)
    == [Attempt { trail: [], fate: :spoiled(0) }]
  expect each_attempt(run_of(1, "slip 1000, rescued 40_000"), steps) == []
}

test "an attempt that's bound to fail is taken past an uncovered absence, as far as it can go" {
  steps = [event(:stop), no(:help, 30), event(:restart), event(:turn, within: 1), no(:slip, 5)]
  run = run_of(1, "stop 0, restart 1000, restart 3000, turn 4000, slip 6000, rescued 9000")
  later = Failure { trail: [0, 0, 2, 3], fate: :spoiled(4) }
  expect each_attempt(run, steps) == [Attempt { trail: [0], fate: :uncovered, later }]
}

test "an absence uses no event" {
  steps = [no(:ramp, 1), event(:stop), no(:restart, 2), event(:help)]
  [attempt] = each_attempt(run_of(1, "turn 500, stop 2000, help 6000, rescued 9000"), steps)
    else panic("there's one")
  expect attempt.trail == [start, 1, 1, 2] and attempt.used() == [1, 2]
}

test "a run's attempts are the model's, and include the one in its lane" (seed: u32) {
  var rng = random.new(seed)
  for _ in 0..30 {
    run = crowded_run(edit rng)
    steps = sequence_of(edit rng, few_kinds, 3)
    listed = each_attempt(run, steps)
    expect listed.map(it => it.trail) == model.listed_attempts(run, steps)

    for it in listed {
      expect it.later?.trail == model.later_failure(run, steps, it.trail)
    }

    shown = judge(run, steps).attempt
    expect if shown.fate == :never_began { listed.is_empty() } else { listed.has(shown) }
  }
}

test "a run's attempts bear out the number of steps that it's counted for" (seed: u32) {
  var rng = random.new(seed)
  for _ in 0..30 {
    run = crowded_run(edit rng)
    steps = sequence_of(edit rng, few_kinds, 3)
    furthest = each_attempt(run, steps).map(it => it.trail.size).max() else continue
    expect furthest == model.judge(run, steps).depth
  }
}

test "a later failure is the model's, where a long absence leaves many ways to go on" (seed: u32) {
  var rng = random.new(seed)
  for _ in 0..30 {
    run = crowded_run(edit rng)
    steps = [event(:turn), no(:help, 30)] + sequence_of(edit rng, few_kinds, 3).first_items(4)
    expect judge(run, steps).attempt.trail == model.judge(run, steps).shown
    for it in each_attempt(run, steps) {
      expect it.later?.trail == model.later_failure(run, steps, it.trail)
    }
  }
}

test "a sensor that chatters doesn't make the search try every way through" {
  slips = List.filled_by(499, i => "slip {100 * i}").join(", ")
  run = run_of(1, "{slips}, rescued 50_000")
  slip = event(:slip, within: 30)
  steps = [slip, no(:help, 30), slip, slip, slip, event(:dock, within: 30)]
  outcome = judge(run, steps)
  expect outcome.verdict == :ruled_out and outcome.depth == 5
  attempts = each_attempt(run, steps)
  later = Failure { trail: [300, 300, 301, 302, 303], fate: :finished_first }
  expect attempts.size == 499 and attempts[300] == Attempt { trail: [300], fate: :uncovered, later }
}
