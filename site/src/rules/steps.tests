import ./samples { event, log_of, no }

test "an event counts up to and including its limit" {
  expect event(:slip, within: 3).leads(log_of("turn 1000, slip 4000, end 9000"), 0, 1)
  expect not event(:slip, within: 3).leads(log_of("turn 1000, slip 4100, end 9000"), 0, 1)
}

test "the first event may come at any time, after anything" {
  log = log_of("obstacle 500, turn 80_000, end 90_000")
  expect event(:turn, within: 1, without: [:obstacle]).leads(log, start, 1)
}

test "only a forbidden event that's between the two spoils a step" {
  stop = event(:stop, without: [:obstacle])
  expect not stop.leads(log_of("slip 1000, obstacle 1500, stop 2000, end 9000"), 0, 2)
  expect stop.leads(log_of("obstacle 500, slip 1000, stop 2000, obstacle 2500, end 9000"), 1, 2)
}

test "events at the same time count in the order that they were logged" {
  stop = event(:stop, without: [:obstacle])
  expect stop.leads(log_of("slip 1000, stop 1000, obstacle 1000, end 1000"), 0, 1)
  expect not stop.leads(log_of("slip 1000, obstacle 1000, stop 1000, end 1000"), 0, 2)
  expect not stop.leads(log_of("stop 1000, slip 1000, end 9000"), 1, 0)
}

test "a step that forbids its own kind takes only the very next one" {
  log = log_of("turn 1000, slip 2000, slip 3000, end 9000")
  expect event(:slip, without: [:slip]).leads(log, 0, 1)
  expect not event(:slip, without: [:slip]).leads(log, 0, 2)
}

test "an absence needs a log that covers all of its time" {
  expect no(:restart, 10).leads(log_of("stop 2000, end 12_000"), 0, 0)
  expect not no(:restart, 10).leads(log_of("stop 2000, end 11_900"), 0, 0)
}

test "an absence is spoiled up to and including its last moment" {
  expect not no(:restart, 10).leads(log_of("stop 2000, restart 12_000, end 20_000"), 0, 0)
  expect no(:restart, 10).leads(log_of("stop 2000, restart 12_100, end 20_000"), 0, 0)
}
