test "there are 600 runs, with their own ids, and they're the same each time" {
  runs = made_up_runs()
  expect runs.size == 600 and Set.of(runs.map(run => run.id)).size == 600
  expect runs == made_up_runs()
}

test "each run's ending agrees with its log" {
  for run in made_up_runs() {
    last = run.log.events.last()?.kind
    expect (last == :dock) == (run.ending == :delivered)
    expect run.log.events.any(event => event.kind == :help) == (run.ending == :rescued)
  }
}

test "every kind of event, and every floor with every load, turns up" {
  runs = made_up_runs()
  for kind in Kind.all {
    expect runs.count(run => run.log.events.any(event => event.kind == kind)) >= 20
  }

  for floor in Floor.all {
    for load in Load.all {
      expect runs.count(run => run.floor == floor.label and run.load == load.label) >= 20
    }
  }
}
