import ./samples { run_of, turn_slip_stop }

fn outcomes() -> List<Outcome> {
  runs = [
    run_of(1, "turn 1000, slip 2000, stop 3000, rescued 20_000"),
    run_of(
      2,
      "turn 1000, slip 2000, stop 3000, turn 10_000, slip 11_000, stop 12_000, rescued 20_000",
      load: "Light",
    ),
    run_of(3, "turn 1000, slip 2000, obstacle 2500, stop 3000, rescued 20_000"),
    run_of(4, "turn 1000, slip 2000, cut_off 4000", floor: "Steel deck"),
    run_of(5, "turn 1000, rescued 20_000", floor: "Steel deck", load: "Light"),
    run_of(6, "slip 2000, stop 3000, rescued 20_000"),
  ]

  runs.map(run => judge(run, turn_slip_stop()))
}

test "each step counts runs, and not attempts" {
  all = outcomes()
  expect tally(all, 0) == Tally { reached: 6, survived: 5, ruled_out: 1, undecided: 0 }
  expect tally(all, 1) == Tally { reached: 5, survived: 4, ruled_out: 1, undecided: 0 }
  expect tally(all, 2) == Tally { reached: 4, survived: 2, ruled_out: 1, undecided: 1 }
}

test "the runs that fell are listed with the furthest first, and otherwise in their own order" {
  backward = outcomes().reversed()
  expect listed(backward, :ruled_out, none).map(it => it.run.id) == [3, 5, 6]
  expect listed(backward, :ruled_out, 1).map(it => it.run.id) == [5]
  expect listed(backward, :undecided, 1) == []
  expect listed(backward, :matched, none).map(it => it.run.id) == [2, 1]
}

test "ticks in one facet widen the choice, and ticks in two narrow it" {
  ids = outcomes()
    .map(it => it.run)
    .filter(run => {
      Facets { floors: ["Epoxy", "Steel deck"], loads: ["Light"] }.admits(run)
    })
    .map(run => run.id)

  expect ids == [2, 5]
}

test "a facet's counts follow the other facet, and not itself" {
  facets = Facets { floors: ["Steel deck"], loads: ["Heavy"] }
  expect facets.floor_share(outcomes(), "Epoxy") == Share { matches: 1, runs: 3 }
  expect facets.floor_share(outcomes(), "Rubber mat") == Share { matches: 0, runs: 0 }
  expect facets.load_share(outcomes(), "Light") == Share { matches: 0, runs: 1 }
}
