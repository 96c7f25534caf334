import ./samples { event, turn_slip_stop }

test "a chip keeps its id when others are moved, removed and added" {
  var sequence = Sequence.of(turn_slip_stop())
  sequence.move(2, 0)
  sequence.remove(0)
  sequence.add(event(:help))
  sequence.alter(1, step => step.kind = :ramp)
  expect sequence.chips.map(chip => (chip.id, chip.step.kind))
    == [(2, :stop), (1, :ramp), (3, :help)]
}

test "a change to a chip that has gone does nothing" {
  var sequence = Sequence.of(turn_slip_stop())
  sequence.alter(9, step => step.kind = :ramp)
  sequence.move(9, 0)
  expect sequence.steps() == turn_slip_stop()
}

test "a sequence stops at six steps" {
  expect Sequence.of(turn_slip_stop() + turn_slip_stop() + [event(:help)]).steps()
    == turn_slip_stop() + turn_slip_stop()
}

expect toggled([3], 1, [1, 2, 3]) == [1, 3]
expect toggled([1, 3], 1, [1, 2, 3]) == [3]
