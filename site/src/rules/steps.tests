import ./samples { event, log_of, no }

test "an event counts up to and including its limit" {
  expect event(:slip, within: 3).leads(log_of("turn 10, slip 40, end 90"), 0, 1)
  expect not event(:slip, within: 3).leads(log_of("turn 10, slip 41, end 90"), 0, 1)
}

test "the first event may come at any time, after anything" {
  log = log_of("obstacle 5, turn 800, end 900")
  expect event(:turn, within: 1, without: [:obstacle]).leads(log, start, 1)
}

test "only a forbidden event that's between the two spoils a step" {
  stop = event(:stop, without: [:obstacle])
  expect not stop.leads(log_of("slip 10, obstacle 15, stop 20, end 90"), 0, 2)
  expect stop.leads(log_of("obstacle 5, slip 10, stop 20, obstacle 25, end 90"), 1, 2)
}

test "events at the same time count in the order that they were logged" {
  stop = event(:stop, without: [:obstacle])
  expect stop.leads(log_of("slip 10, stop 10, obstacle 10, end 10"), 0, 1)
  expect not stop.leads(log_of("slip 10, obstacle 10, stop 10, end 10"), 0, 2)
  expect not stop.leads(log_of("stop 10, slip 10, end 90"), 1, 0)
}

test "a step that forbids its own kind takes only the very next one" {
  log = log_of("turn 10, slip 20, slip 30, end 90")
  expect event(:slip, without: [:slip]).leads(log, 0, 1)
  expect not event(:slip, without: [:slip]).leads(log, 0, 2)
}

test "an absence needs a log that covers all of its time" {
  expect no(:restart, 10).leads(log_of("stop 20, end 120"), 0, 0)
  expect not no(:restart, 10).leads(log_of("stop 20, end 119"), 0, 0)
}

test "an absence is spoiled up to and including its last moment" {
  expect not no(:restart, 10).leads(log_of("stop 20, restart 120, end 200"), 0, 0)
  expect no(:restart, 10).leads(log_of("stop 20, restart 121, end 200"), 0, 0)
}
