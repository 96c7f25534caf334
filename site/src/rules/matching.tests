import random
import ./generated { crowded_run, few_kinds, sequence_of }
import ./model
import ./samples { event, no, run_of, stall }

fn finding_in(run: Run, steps: [Step]) -> Finding { search(run, steps, Outlook(run, steps)) }

fn verdict_on(log: Str, steps: [Step]) -> Verdict {
  run = run_of(1, log)
  finding_in(run, steps).verdict(run, steps)
}

test "a match gives the event that each step used" {
  run = run_of(1, "ramp 5, turn 10, shift 15, slip 20, stop 50, end 200")
  expect finding_in(run, stall()) == Finding { furthest: [1, 3, 4] }
}

test "events in the wrong order don't match" {
  expect verdict_on("slip 10, turn 20, stop 30, end 200", stall()) == :ruled_out
}

test "one event can't stand for two steps" {
  twice = [event(:slip), event(:slip)]
  expect verdict_on("slip 10, end 200", twice) == :ruled_out
  expect finding_in(run_of(1, "slip 10, slip 10, end 200"), twice).furthest == [0, 1]
}

test "a failed early attempt doesn't hide a later match" {
  run = run_of(1, "turn 10, slip 20, obstacle 25, stop 30, turn 300, slip 310, stop 320, end 500")
  expect finding_in(run, stall()).furthest == [4, 5, 6]
}

test "a second slip after the same turn is tried when the first leads nowhere" {
  expect finding_in(run_of(1, "turn 0, slip 5, slip 30, stop 75, end 200"), stall()).furthest
    == [0, 2, 3]
}

test "an earlier event is tried when the nearest one leads nowhere" {
  steps = [event(:turn), no(:ramp, 2), event(:slip)]
  run = run_of(1, "turn 0, turn 15, ramp 30, slip 40, end 200")
  expect finding_in(run, steps).furthest == [0, 0, 3]
}

test "of several matches, the first to reach its last event is shown, even if another is quicker" {
  run = run_of(1, "turn 10, slip 30, stop 70, stop 75, turn 200, slip 201, stop 202, end 300")
  expect finding_in(run, stall()).furthest == [0, 1, 2]
}

test "a match is shown with the latest events that lead to its last" {
  run = run_of(1, "turn 0, turn 10, slip 20, slip 25, turn 28, stop 40, end 200")
  expect finding_in(run, stall()).furthest == [1, 3, 5]
}

test "of the failed attempts that got furthest, the first is shown" {
  run = run_of(1, "turn 0, turn 100, slip 110, turn 200, slip 210, end 300")
  expect finding_in(run, stall()) == Finding { furthest: [1, 2] }
}

test "of the waiting attempts, the latest of those that got furthest is shown" {
  run = run_of(1, "turn 0, slip 10, slip 15, turn 20, cut 25")
  expect finding_in(run, stall()).waiting == [0, 2]
}

test "a log that ends too soon proves neither an absence nor a miss" {
  stuck = [event(:stop), no(:restart, 10)]
  expect verdict_on("stop 20, end 120", stuck) == :matched
  expect verdict_on("stop 20, end 119", stuck) == :undecided
  expect verdict_on("turn 10, slip 20, end 70", stall()) == :ruled_out
  expect verdict_on("turn 10, slip 20, cut 69", stall()) == :undecided
}

test "a short log still rules out an attempt that it saw spoiled" {
  expect verdict_on("stop 20, restart 30, end 40", [event(:stop), no(:restart, 10)]) == :ruled_out
  expect verdict_on("turn 0, slip 20, obstacle 25, end 40", stall()) == :ruled_out
}

test "a waiting attempt counts even if another got further" {
  finding = finding_in(run_of(1, "turn 10, slip 20, turn 190, cut 200"), stall())
  expect finding == Finding { furthest: [0, 1], waiting: [2] }
}

test "a sequence that begins with an absence counts from the start of the run" {
  expect verdict_on("turn 51, end 60", [no(:turn, 5)]) == :matched
  expect verdict_on("turn 50, end 60", [no(:turn, 5)]) == :ruled_out
  expect verdict_on("end 49", [no(:turn, 5)]) == :undecided
}

test "a log that was cut off is too soon to tell, even with no attempt waiting" {
  for log in ["cut 0", "slip 10, cut 200", "turn 10, slip 20, obstacle 25, cut 200"] {
    expect verdict_on(log, stall()) == :undecided
  }

  expect verdict_on("turn 10, slip 20, stop 30, cut 30", stall()) == :matched
}

test "it's ruled out only if it breaks an absence that counts from the run's start" {
  expect verdict_on("ramp 50, cut 60", [no(:ramp, 5), event(:turn)]) == :ruled_out
  expect verdict_on("ramp 51, cut 60", [no(:ramp, 5), event(:turn)]) == :undecided
  expect verdict_on("turn 0, ramp 50, cut 60", [event(:turn), no(:ramp, 5)]) == :undecided
}

test "a run that finished has no more events, so it doesn't wait for one" {
  expect verdict_on("turn 10, slip 20, end 69", stall()) == :ruled_out
  expect finding_in(run_of(1, "turn 10, slip 20, turn 190, end 200"), stall())
    == Finding { furthest: [0, 1] }
}

test "it's too soon to tell only if it would match with nothing more happening" {
  (stop, no_help) = (event(:stop), no(:help, 30))
  log = "stop 10, restart 50, end 90"
  expect verdict_on(log, [stop, no_help]) == :undecided
  expect verdict_on(log, [stop, no_help, event(:restart)]) == :undecided
  expect verdict_on(log, [stop, no_help, no(:restart, 3)]) == :undecided
  expect verdict_on(log, [stop, no_help, no(:restart, 4)]) == :ruled_out
  expect verdict_on(log, [stop, no_help, event(:turn, within: 30)]) == :ruled_out
}

test "only an attempt that would then have matched is waiting" {
  steps = [event(:stop), no(:help, 30), no(:restart, 2)]
  expect finding_in(run_of(1, "stop 10, stop 50, restart 60, end 90"), steps).waiting == [0]
  expect finding_in(run_of(1, "stop 10, stop 50, restart 60, cut 90"), steps).waiting == [1]
}

test "an early absence that's broken rules out a cut-off run, even behind one that's uncovered" {
  expect verdict_on("ramp 50, cut 60", [no(:turn, 30), no(:ramp, 5)]) == :ruled_out
}

test "an empty log has no events to match" { expect verdict_on("end 0", stall()) == :ruled_out }

test "the search has the verdict, depth and attempt that trying every choice gives" (seed: u32) {
  var rng = random.new(seed)
  for _ in 0..50 {
    run = crowded_run(edit rng)
    steps = sequence_of(edit rng, few_kinds, 3)
    finding = finding_in(run, steps)
    expect model.judge(run, steps) == model.Judgment {
      verdict: finding.verdict(run, steps),
      depth: finding.furthest.size,
      shown: finding.evidence(steps),
    }
  }
}

test "with no steps, any log matches" {
  run = run_of(1, "turn 10, end 20")
  expect finding_in(run, []).verdict(run, []) == :matched
  expect model.judge(run, []) == model.Judgment { verdict: :matched, depth: 0, shown: [] }
}
