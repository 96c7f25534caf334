// The row of chips that the engineer arranges.
import ./steps { Step }

pub const max_steps = 6

// The id stays with a chip while it's edited and moved.
pub data Chip { key id: Int, step: Step }

pub type Sequence { pub readonly chips: List<Chip> = [], next_id: Int = 0 }
  claim @chips.size <= 6
  // No two chips share an id, so a change to one can't land on another.
  claim every later, chip in @chips {
    chip.id < @next_id and every earlier in 0..later { @chips[earlier].id != chip.id }
  }

pub fn Sequence.of(steps: [Step]) -> Sequence {
  claim result.steps() == steps[..min(steps.size, 6)]

  var sequence = Sequence {}
  sequence.start_over(steps)
  sequence
}

// Steps beyond the most that a sequence can have are left out.
pub fn Sequence.start_over(edit self, steps: [Step]) {
  claim @steps() == steps[..min(steps.size, 6)]

  // No new chip can be taken for one that was there before.
  claim every chip in @chips {
    every earlier in old @chips { chip.id != earlier.id }
  }

  @chips.clear()
  for step in steps { @add(step) }
}

pub fn Sequence.steps(self) -> List<Step> { @chips.map(chip => chip.step) }

pub fn Sequence.is_full(self) -> Bool { @chips.size == max_steps }

pub fn Sequence.add(edit self, step: Step) {
  claim @steps()
    == if (old @chips).size < 6 { (old self).steps() + [step] } else { (old self).steps() }

  if @is_full() { return }
  @chips.push(Chip { id: @next_id, step })
  @next_id += 1
}

pub fn Sequence.remove(edit self, id: Int) { @chips.retain(chip => chip.id != id) }

pub fn Sequence.alter(edit self, id: Int, make_change: fn(edit Step)) {
  index = @chips.find_where(chip => chip.id == id) else return
  make_change(edit @chips[index].step)
}

pub fn Sequence.move(edit self, id: Int, to: Size) {
  claim is_permutation(@chips, old @chips)
  claim every chip in old @chips {
    if chip.id == id { @chips[min(to, @chips.size - 1)] == chip }
  }

  index = @chips.find_where(chip => chip.id == id) else return
  chip = @chips.remove(index)
  @chips.insert(min(to, @chips.size), chip)
}

// Adds the item if it's missing, and otherwise takes it out. The result is in the order of `all`.
pub fn toggled<T: Equal + Copy>(chosen: [T], item: T, all: [T]) -> List<T> {
  all.filter(other => chosen.has(other) != (other == item))
}
