// Logs and sequences that a seed repeats, for comparing the real code with the model.
import random
import ./runs { Event, Kind, Log }
import ./steps { Seconds, Step }

// Few kinds and short gaps make for logs that are full of ties, repeats and exact limits.
pub const few_kinds: List<Kind> = [:turn, :slip, :stop]
const gaps: List<Int> = [0, 0, 1, 9, 10, 10, 20]

fn pick<T: Copy>(edit rng: random.Rng, items: [T]) -> T { items[rng.below(items.size)] }

pub fn crowded_log(edit rng: random.Rng) -> Log {
  var events = List<Event>(), now = 0
  for _ in 0..rng.between(0, 12) {
    now += pick(edit rng, gaps)
    events.push(Event { at: now, kind: pick(edit rng, few_kinds) })
  }

  Log { events, length: now + pick(edit rng, gaps) + pick(edit rng, gaps) }
}

// From one to six steps, which name only these kinds.
pub fn sequence_of(edit rng: random.Rng, kinds: [Kind], longest: Seconds) -> List<Step> {
  var steps = List<Step>()
  for _ in 0..rng.between(1, 6) {
    var without = List<Kind>()
    for kind in Kind.all {
      if kinds.has(kind) and rng.chance(0.15) { without.push(kind) }
    }

    kind = pick(edit rng, kinds)
    steps.push(Step { kind, is_absent: rng.chance(0.3), seconds: rng.between(1, longest), without })
  }

  steps
}
