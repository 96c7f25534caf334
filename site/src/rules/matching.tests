import random
import ./generated { crowded_run, few_kinds, sequence_of }
import ./model
import ./samples { event, no, run_of, turn_slip_stop }

fn finding_in(run: Run, steps: [Step]) -> Finding { search(run, steps, Outlook(run, steps)) }

fn verdict_on(log: Str, steps: [Step]) -> Verdict {
  run = run_of(1, log)
  finding_in(run, steps).verdict(run, steps)
}

test "a match gives the event that each step used" {
  run = run_of(1, "ramp 500, turn 1000, shift 1500, slip 2000, stop 5000, rescued 20_000")
  expect finding_in(run, turn_slip_stop()) == Finding { furthest: [1, 3, 4] }
}

test "events in the wrong order don't match" {
  expect verdict_on("slip 1000, turn 2000, stop 3000, rescued 20_000", turn_slip_stop())
    == :ruled_out
}

test "one event can't stand for two steps" {
  twice = [event(:slip), event(:slip)]
  expect verdict_on("slip 1000, rescued 20_000", twice) == :ruled_out
  expect finding_in(run_of(1, "slip 1000, slip 1000, rescued 20_000"), twice).furthest == [0, 1]
}

test "a failed early attempt doesn't hide a later match" {
  run = run_of(
    1,
    "turn 1000, slip 2000, obstacle 2500, stop 3000, "
      + "turn 30_000, slip 31_000, stop 32_000, rescued 50_000",
  )
  expect finding_in(run, turn_slip_stop()).furthest == [4, 5, 6]
}

test "a second slip after the same turn is tried when the first leads nowhere" {
  expect finding_in(
    run_of(1, "turn 0, slip 500, slip 3000, stop 7500, rescued 20_000"),
    turn_slip_stop(),
  ).furthest == [0, 2, 3]
}

test "an earlier event is tried when the nearest one leads nowhere" {
  steps = [event(:turn), no(:ramp, 2), event(:slip)]
  run = run_of(1, "turn 0, turn 1500, ramp 3000, slip 4000, rescued 20_000")
  expect finding_in(run, steps).furthest == [0, 0, 3]
}

test "of several matches, the first to reach its last event is shown, even if another is quicker" {
  run = run_of(
    1,
    "turn 1000, slip 3000, stop 7000, stop 7500, "
      + "turn 20_000, slip 20_100, stop 20_200, rescued 30_000",
  )
  expect finding_in(run, turn_slip_stop()).furthest == [0, 1, 2]
}

test "a match is shown with the latest events that lead to its last" {
  run = run_of(1, "turn 0, turn 1000, slip 2000, slip 2500, turn 2800, stop 4000, rescued 20_000")
  expect finding_in(run, turn_slip_stop()).furthest == [1, 3, 5]
}

test "of the failed attempts that got furthest, the first is shown" {
  run = run_of(1, "turn 0, turn 10_000, slip 11_000, turn 20_000, slip 21_000, rescued 30_000")
  expect finding_in(run, turn_slip_stop()) == Finding { furthest: [1, 2] }
}

test "of the waiting attempts, the latest of those that got furthest is shown" {
  run = run_of(1, "turn 0, slip 1000, slip 1500, turn 2000, cut_off 2500")
  expect finding_in(run, turn_slip_stop()).waiting == [0, 2]
}

test "a log that ends too soon proves neither an absence nor a miss" {
  stuck = [event(:stop), no(:restart, 10)]
  expect verdict_on("stop 2000, rescued 12_000", stuck) == :matched
  expect verdict_on("stop 2000, rescued 11_900", stuck) == :undecided
  expect verdict_on("turn 1000, slip 2000, rescued 7000", turn_slip_stop()) == :ruled_out
  expect verdict_on("turn 1000, slip 2000, cut_off 6900", turn_slip_stop()) == :undecided
}

test "a short log still rules out an attempt that it saw spoiled" {
  expect verdict_on("stop 2000, restart 3000, rescued 4000", [event(:stop), no(:restart, 10)])
    == :ruled_out
  expect verdict_on("turn 0, slip 2000, obstacle 2500, rescued 4000", turn_slip_stop())
    == :ruled_out
}

test "a waiting attempt counts even if another got further" {
  finding =
    finding_in(run_of(1, "turn 1000, slip 2000, turn 19_000, cut_off 20_000"), turn_slip_stop())
  expect finding == Finding { furthest: [0, 1], waiting: [2] }
}

test "a sequence that begins with an absence counts from the start of the run" {
  expect verdict_on("turn 5100, rescued 6000", [no(:turn, 5)]) == :matched
  expect verdict_on("turn 5000, rescued 6000", [no(:turn, 5)]) == :ruled_out
  expect verdict_on("rescued 4900", [no(:turn, 5)]) == :undecided
}

test "a log that was cut off is too soon to tell, even with no attempt waiting" {
  for log in [
    "cut_off 0",
    "slip 1000, cut_off 20_000",
    "turn 1000, slip 2000, obstacle 2500, cut_off 20_000",
  ] {
    expect verdict_on(log, turn_slip_stop()) == :undecided
  }

  expect verdict_on("turn 1000, slip 2000, stop 3000, cut_off 3000", turn_slip_stop()) == :matched
}

test "it's ruled out only if it breaks an absence that counts from the run's start" {
  expect verdict_on("ramp 5000, cut_off 6000", [no(:ramp, 5), event(:turn)]) == :ruled_out
  expect verdict_on("ramp 5100, cut_off 6000", [no(:ramp, 5), event(:turn)]) == :undecided
  expect verdict_on("turn 0, ramp 5000, cut_off 6000", [event(:turn), no(:ramp, 5)]) == :undecided
}

test "a run that finished has no more events, so it doesn't wait for one" {
  expect verdict_on("turn 1000, slip 2000, rescued 6900", turn_slip_stop()) == :ruled_out
  expect finding_in(
    run_of(1, "turn 1000, slip 2000, turn 19_000, rescued 20_000"),
    turn_slip_stop(),
  ) == Finding { furthest: [0, 1] }
}

test "it's too soon to tell only if it would match with nothing more happening" {
  (stop, no_help) = (event(:stop), no(:help, 30))
  log = "stop 1000, restart 5000, rescued 9000"
  expect verdict_on(log, [stop, no_help]) == :undecided
  expect verdict_on(log, [stop, no_help, event(:restart)]) == :undecided
  expect verdict_on(log, [stop, no_help, no(:restart, 3)]) == :undecided
  expect verdict_on(log, [stop, no_help, no(:restart, 4)]) == :ruled_out
  expect verdict_on(log, [stop, no_help, event(:turn, within: 30)]) == :ruled_out
}

test "only an attempt that would then have matched is waiting" {
  steps = [event(:stop), no(:help, 30), no(:restart, 2)]
  expect finding_in(run_of(1, "stop 1000, stop 5000, restart 6000, rescued 9000"), steps).waiting
    == [0]
  expect finding_in(run_of(1, "stop 1000, stop 5000, restart 6000, cut_off 9000"), steps).waiting
    == [1]
}

test "an early absence that's broken rules out a cut-off run, even behind one that's uncovered" {
  expect verdict_on("ramp 5000, cut_off 6000", [no(:turn, 30), no(:ramp, 5)]) == :ruled_out
}

test "an empty log has no events to match" {
  expect verdict_on("rescued 0", turn_slip_stop()) == :ruled_out
}

test "the search has the verdict, depth and attempt that trying every choice gives" (seed: u32) {
  var rng = random.new(seed)
  for _ in 0..50 {
    run = crowded_run(edit rng)
    steps = sequence_of(edit rng, few_kinds, 3)
    finding = finding_in(run, steps)
    expect model.judge(run, steps) == model.Judgment {
      verdict: finding.verdict(run, steps),
      depth: finding.furthest.size,
      shown: finding.evidence(steps),
    }
  }
}

test "with no steps, any log matches" {
  run = run_of(1, "turn 1000, rescued 2000")
  expect finding_in(run, []).verdict(run, []) == :matched
  expect model.judge(run, []) == model.Judgment { verdict: :matched, depth: 0, shown: [] }
}
