import ./attempts { Attempt }
import ./narrowing { judge }
import ./samples { event, no, run_of, turn_slip_stop }
import ./timeline { marks, spans }
import ./trials { made_up_runs }

test "the badges that have to stay in sight are in order, with the kind that's picked out" {
  steps = [event(:turn), no(:ramp, 1), event(:stop, without: [:obstacle])]
  log = "shift 1000, turn 10_000, shift 10_500, slip 11_000, obstacle 12_000, "
    + "stop 13_000, rescued 30_000"
  outcome = judge(run_of(1, log), steps)
  window = Window { from: -3000, to: 7000 }
  found = for_lane(marks(outcome.run.log, outcome.attempt), window, :shift)
    .callouts(spans(outcome.run.log, steps, outcome.attempt), window)

  expect found.map(it => (it.kind, it.at))
    == [(:turn, 0), (:shift, 500), (:slip, 1000), (:ramp, 1000), (:obstacle, 2000), (:stop, 3000)]
}

test "past eight events, only the first of a kind has to be in sight, unless it's picked out" {
  all = List.filled_by(9, place => Mark { place, kind: :slip, at: 100 * place, role: :bystander })
  (whole, shorter) = (Window { from: 0, to: 800 }, Window { from: 1, to: 800 })
  expect for_lane(all, shorter, none).callouts([], shorter).size == 8
  expect for_lane(all, whole, none).callouts([], whole).map(it => it.at) == [0]
  expect for_lane(all, whole, :slip).callouts([], whole).size == 9
}

test "chatter is thinned to what a lane has room for, and hides no other event" {
  slips = List.filled_by(400, i => "slip {100 * (i / 4)}").join(", ")
  outcome = judge(
    run_of(1, "turn 0, {slips}, ramp 9900, ramp 9900, stop 9900, rescued 30_000"),
    turn_slip_stop(),
  )
  all = marks(outcome.run.log, outcome.attempt)
  window = Window { from: -3000, to: 12_900 }

  // Three kinds get 10 stretches each, and the slips cross 8 of those.
  for spotlight in [Kind.ramp, :slip] {
    kept = thinned(all, window, spotlight)
    expect kept.filter(it => it.role == :used) == all.filter(it => it.role == :used)
    expect kept.count(it => it.kind == :ramp) == 2
    expect kept.count(it => it.kind == :slip and it.role == :bystander) == 8
  }
}

test "every event in the made-up trials keeps its badge" {
  for run in made_up_runs() {
    all = marks(run.log, Attempt { trail: [], fate: :never_began })
    for kind in Kind.all {
      expect thinned(all, Window { from: 0, to: run.log.length }, kind) == all
    }
  }
}

test "a kind that's picked out has ten badges at most, since those push the others aside" {
  all = List.filled_by(20, place => Mark { place, kind: :slip, at: 100 * place, role: :bystander })
  window = Window { from: 0, to: 1900 }
  expect thinned(all, window, none) == all and thinned(all, window, :slip).size == 10
}
