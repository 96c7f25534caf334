import ./examples { Example }
import ./generated { Search, search_of }
import ./model
import ./narrowing { judge }
import ./runs { Run }
import ./samples { event, no, run_of, turn_slip_stop }
import ./trials { made_up_runs }

const stalled = "turn 1000, slip 2000, stop 5000, rescued 30_000"
const slipped = "turn 1000, slip 2000, dock 28_000, delivered 30_000"

fn ids(runs: [Run]) -> List<(Int, Int?)> {
  pair_up(runs.map(run => judge(run, turn_slip_stop())))
    .map(pair => (runs[pair.matched].id, pair.twin.map(index => runs[index].id)))
}

// Checks that `better` is chosen, whichever of the two comes first.
fn is_preferred(better: Run, worse: Run) -> Bool {
  expected = [(1, some(better.id))]
  ids([run_of(1, stalled), better, worse]) == expected
    and ids([worse, better, run_of(1, stalled)]) == expected
}

test "a twin began alike, was ruled out, and was delivered" {
  expect ids([run_of(1, stalled), run_of(2, slipped)]) == [(1, some(2))]
  never_began = "slip 2000, dock 28_000, delivered 30_000"
  ended_badly = "turn 1000, slip 2000, help 28_000, rescued 30_000"
  ended_too_soon = "turn 1000, slip 2000, cut_off 6900"
  for log in [never_began, ended_badly, ended_too_soon] {
    expect ids([run_of(1, stalled), run_of(2, log)]) == [(1, none)]
  }
}

test "a delivered run that finished within a limit is a twin, unless it was about to match" {
  run = run_of(2, "turn 1000, slip 2000, dock 4000, delivered 6900")
  expect ids([run_of(1, stalled), run]) == [(1, some(2))]
  expect not can_be_twin(judge(run, [event(:turn), no(:stop, 10)]))
  expect can_be_twin(judge(run, [event(:turn), no(:stop, 10), no(:slip, 1)]))
}

test "a run that passed only an absence before the first event hasn't begun alike" {
  steps = [no(:ramp, 1), event(:turn), event(:stop)]
  expect not can_be_twin(judge(run_of(1, "dock 28_000, delivered 30_000"), steps))
  expect not can_be_twin(
    judge(run_of(1, "ramp 500, turn 2000, dock 28_000, delivered 30_000"), steps)
  )
  expect can_be_twin(judge(run_of(1, "turn 2000, dock 28_000, delivered 30_000"), steps))
}

test "a match that ended well isn't a twin" {
  recovered = "turn 1000, slip 2000, stop 6000, restart 9000, dock 28_000, delivered 30_000"
  expect ids([run_of(1, stalled), run_of(2, recovered)]) == [(1, none), (2, none)]
}

test "the quickest match comes first, and no twin is used twice" {
  quick = "turn 10_000, slip 11_000, stop 12_000, rescued 30_000"
  expect ids([run_of(1, stalled), run_of(2, slipped), run_of(3, quick)])
    == [(3, some(2)), (1, none)]
}

test "twins are ranked by steps shared, then stalls, then floor and load, then timing" {
  stalled_later = "turn 1000, slip 2000, stop 20_000, restart 23_000, dock 28_000, delivered 30_000"
  slipped_late = "turn 1000, slip 3900, dock 28_000, delivered 30_000"
  expect is_preferred(
    run_of(2, stalled_later, floor: "Steel deck"),
    run_of(3, "turn 1000, dock 28_000, delivered 30_000"),
  )
  expect is_preferred(run_of(2, slipped, floor: "Steel deck"), run_of(3, stalled_later))
  expect is_preferred(run_of(2, slipped_late), run_of(3, slipped, load: "Light"))
  expect is_preferred(run_of(2, slipped_late), run_of(3, slipped, floor: "Steel deck"))
  expect is_preferred(
    run_of(2, "turn 9000, slip 10_100, dock 28_000, delivered 30_000"),
    run_of(3, slipped_late),
  )
}

test "a stop anywhere in a twin's log counts against it, unless it braked for an obstacle" {
  elsewhere = run_of(3, slipped, floor: "Steel deck")
  for (log, is_counted) in [
    ("stop 0, turn 10_000, slip 11_000, dock 28_000, delivered 30_000", true),
    ("turn 10_000, slip 11_000, stop 90_000, dock 98_000, delivered 99_900", true),
    (
      "turn 10_000, slip 11_000, obstacle 12_000, stop 15_000, dock 28_000, delivered 30_000",
      false,
    ),
    ("turn 10_000, slip 11_000, obstacle 12_000, stop 15_100, dock 28_000, delivered 30_000", true),
    (
      "turn 10_000, slip 11_000, obstacle 20_000, stop 20_000, dock 28_000, delivered 30_000",
      false,
    ),
    ("turn 10_000, slip 11_000, stop 20_000, obstacle 20_000, dock 28_000, delivered 30_000", true),
    (
      "obstacle 0, obstacle 5000, stop 6000, stop 8000, "
        + "turn 10_000, slip 11_000, dock 28_000, delivered 30_000",
      false,
    ),
  ] {
    nearby = run_of(2, log)
    expect if is_counted {
      is_preferred(elsewhere, nearby)
    } else {
      is_preferred(nearby, elsewhere)
    }
  }
}

test "a millisecond decides which match is quicker, which twin is nearer, and what's a stall" {
  slower = "turn 1000, slip 2000, stop 5001, rescued 30_000"
  expect ids([run_of(2, slower), run_of(1, stalled)]) == [(1, none), (2, none)]
  expect is_preferred(
    run_of(2, slipped),
    run_of(3, "turn 1000, slip 2001, dock 28_000, delivered 30_000"),
  )
  expect is_preferred(
    run_of(2, "turn 1000, slip 2000, obstacle 12_000, stop 15_000, dock 28_000, delivered 30_000"),
    run_of(3, "turn 1000, slip 2000, obstacle 12_000, stop 15_001, dock 28_000, delivered 30_000"),
  )
}

test "a tie between matches, or between twins, goes to the earlier run" {
  runs = [run_of(1, slipped), run_of(2, stalled), run_of(3, stalled), run_of(4, slipped)]
  expect ids(runs) == [(2, some(1)), (3, some(4))]
}

test "the matches come in the model's order, and have its twins" (seed: u32) {
  Search { runs, steps } = search_of(seed)
  found = pair_up(runs.map(run => judge(run, steps)))
  expected = model.pairs(runs.map(run => model.case_of(run, steps)))
  expect found.map(pair => (runs[pair.matched].id, pair.twin.map(index => runs[index].id)))
    == expected.map(((matched, twin)) => (matched.run.id, twin?.run.id))
}

test "no twin in the opening example stalled, though #1059 would do otherwise" {
  outcomes = made_up_runs().map(run => judge(run, Example.stall.steps()))
  twins = pair_up(outcomes).filter_map(pair => pair.twin).map(index => outcomes[index].run)
  expect twins.size == 53 and twins.all(run => model.stalls(run.log) == 0)
  expect outcomes.any(it => it.run.id == 1059 and can_be_twin(it))
  expect twins.all(run => run.id != 1059)
}

expect ids([]) == []
