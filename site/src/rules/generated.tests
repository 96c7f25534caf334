// Logs and sequences that a seed repeats, for comparing the real code with the model.
import random
import ./runs { Ending, Event, Kind, Log, Run }
import ./steps { Seconds, Step }
import ./trials { Floor, Load, made_up_runs }

// Few kinds and short gaps make for logs that are full of ties, repeats and exact limits.
pub const few_kinds: List<Kind> = [:turn, :slip, :stop]
const gaps: List<Int> = [0, 0, 1, 999, 1000, 1000, 2000]

fn pick<T: Copy>(edit rng: random.Rng, items: [T]) -> T { items[rng.below(items.size)] }

fn crowded_log(edit rng: random.Rng) -> Log {
  var events = List<Event>(), now = 0
  for _ in 0..rng.between(0, 12) {
    now += pick(edit rng, gaps)
    events.push(Event { at: now, kind: pick(edit rng, few_kinds) })
  }

  Log { events, length: now + pick(edit rng, gaps) + pick(edit rng, gaps) }
}

pub fn crowded_run(edit rng: random.Rng, id: Int = 1) -> Run {
  (floor, load) = (pick(edit rng, Floor.all).label, pick(edit rng, Load.all).label)
  ending = if rng.chance(0.3) { Ending.delivered } else { pick(edit rng, Ending.all) }
  Run { id, name: "#{id}", robot: "Ada", floor, load, ending, log: crowded_log(edit rng) }
}

// From one to six steps, which name only these kinds.
pub fn sequence_of(edit rng: random.Rng, kinds: [Kind], longest: Seconds) -> List<Step> {
  var steps = List<Step>()
  for _ in 0..rng.between(1, 6) {
    var without = List<Kind>()
    for kind in Kind.all {
      if kinds.has(kind) and rng.chance(0.15) { without.push(kind) }
    }

    kind = pick(edit rng, kinds)
    steps.push(Step { kind, is_absent: rng.chance(0.3), seconds: rng.between(1, longest), without })
  }

  steps
}

pub data Search { runs: List<Run>, steps: List<Step> }

const all_trials = made_up_runs()

// These kinds come close together in the trials, so sequences of them get some way.
pub const common_kinds: List<Kind> = [:turn, :slip, :traction, :obstacle, :stop, :restart]

// Searches either some of the real trials, or runs that are full of ties.
pub fn search_of(seed: u32) -> Search {
  var rng = random.new(seed)
  if rng.chance(0.5) {
    from = rng.below(all_trials.size - 120)
    return Search {
      runs: all_trials[from..from + 120],
      steps: sequence_of(edit rng, common_kinds, 30),
    }
  }

  var runs = List<Run>()
  for id in 0..90 { runs.push(crowded_run(edit rng, id: id)) }
  Search { runs, steps: sequence_of(edit rng, few_kinds, 2) }
}
