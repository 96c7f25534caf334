import ./generated { Search, search_of }
import ./model
import ./narrowing { judge }
import ./pairing { pair_up }
import ./samples { event, no, run_of, turn_slip_stop }

// Finds the clues in some copies of one match and one twin.
fn clues_in(
  matched: Str,
  twin: Str,
  copies: Size = 5,
  steps: [Step] = turn_slip_stop(),
) -> List<Clue> {
  logs = List.filled(copies, matched) + List.filled(copies, twin)
  outcomes = logs.map(log => judge(run_of(1, log), steps))
  clues(outcomes, pair_up(outcomes), steps)
}

const shifted = "turn 10_000, shift 10_500, slip 11_000, stop 13_000, help 13_100, rescued 30_000"

const gripped =
  "ramp 6900, turn 10_000, slip 11_000, traction 13_000, dock 28_000, delivered 30_000"

test "only other events, from 3 s before the match to its end, are clues" {
  expect clues_in(shifted, gripped) == [
    Clue { kind: :shift, in_matches: 5, in_twins: 0, pairs: 5 },
    Clue { kind: :traction, in_matches: 0, in_twins: 5, pairs: 5 },
  ]
}

test "an event that both sides have is no clue" {
  expect clues_in(shifted, "shift 7000, turn 10_000, slip 11_000, dock 28_000, delivered 30_000")
    == []
}

test "four pairs are too few" { expect clues_in(shifted, gripped, copies: 4) == [] }

test "a twin whose log ends before its match does isn't compared" {
  slow = "turn 10_000, shift 10_500, slip 13_000, stop 18_000, rescued 30_000"
  expect clues_in(slow, "turn 10_000, slip 11_000, dock 17_000, delivered 17_900") == []
  expect clues_in(slow, "turn 10_000, slip 11_000, dock 17_000, delivered 18_000").size == 2
}

test "an event that the sequence forbids is no clue, unless that's a leftover which it ignores" {
  cases: List<(List<Step>, Bool)> = [
    ([event(:turn), event(:slip), event(:stop, without: [:traction])], false),
    ([event(:turn, without: [:traction]), event(:slip), event(:stop)], true),
    ([no(:dock, 1), event(:turn, without: [:traction]), event(:slip), event(:stop)], true),
    (
      [event(:turn), Step { ..no(:dock, 1), without: [:traction] }, event(:slip), event(:stop)],
      true,
    ),
  ]

  for (steps, is_clue) in cases {
    expect clues_in(shifted, gripped, steps: steps).any(clue => clue.kind == :traction) == is_clue
  }
}

test "the two sides have to differ in a fifth of the pairs" {
  for (total, expected) in [(10, 1), (11, 0)] {
    logs = List.filled(2, "turn 10_000, shift 10_500, slip 11_000, stop 13_000, rescued 30_000")
      + List.filled(total - 2, "turn 10_000, slip 11_000, stop 13_000, rescued 30_000")
      + List.filled(total, "turn 10_000, slip 11_000, dock 28_000, delivered 30_000")

    outcomes = logs.map(log => judge(run_of(1, log), turn_slip_stop()))
    expect clues(outcomes, pair_up(outcomes), turn_slip_stop()).size == expected
  }
}

test "there are three clues at most, and a tie goes by the order of the chips" {
  busy =
    "dropout 9000, ramp 9500, turn 10_000, shift 10_500, slip 11_000, stop 13_000, rescued 30_000"
  expect clues_in(busy, gripped).map(clue => clue.kind) == [:ramp, :shift, :traction]
}

test "a match that ends with an absence is read to the end of that" {
  stuck = turn_slip_stop() + [no(:restart, 10)]
  for (time, expected) in [(23_000, 1), (23_100, 0)] {
    matched = "turn 10_000, slip 11_000, stop 13_000, help {time}, rescued 30_000"
    expect clues_in(
      matched,
      "turn 10_000, slip 11_000, dock 28_000, delivered 30_000",
      steps: stuck,
    ).size == expected
  }
}

test "the clues are the model's" (seed: u32) {
  Search { runs, steps } = search_of(seed)
  outcomes = runs.map(run => judge(run, steps))
  expect clues(outcomes, pair_up(outcomes), steps)
    == model.clues(model.pairs(runs.map(run => model.case_of(run, steps))), steps)
}
