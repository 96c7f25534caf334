import ./samples { event, stall }

test "a chip keeps its id when others are moved, removed and added" {
  var sequence = Sequence.of(stall())
  sequence.move(2, 0)
  sequence.remove(0)
  sequence.add(event(:help))
  sequence.alter(1, step => step.kind = :ramp)
  expect sequence.chips.map(chip => (chip.id, chip.step.kind))
    == [(2, :stop), (1, :ramp), (3, :help)]
}

test "a change to a chip that has gone does nothing" {
  var sequence = Sequence.of(stall())
  sequence.alter(9, step => step.kind = :ramp)
  sequence.move(9, 0)
  expect sequence.steps() == stall()
}

test "a sequence stops at six steps" {
  expect Sequence.of(stall() + stall() + [event(:help)]).steps() == stall() + stall()
}

expect toggled([3], 1, [1, 2, 3]) == [1, 3]
expect toggled([1, 3], 1, [1, 2, 3]) == [3]
