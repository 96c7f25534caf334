// Finds each match a twin, which is a run that began alike but ended well.
import ./matching { tip }
import ./narrowing { Outcome }
import ./runs { Log, ms_per_second, start }

part ranking

// A run that ends too soon is never offered, since it can't show that the sequence didn't happen.
pub fn can_be_twin(outcome: Outcome) -> Bool {
  has_begun = tip(outcome.attempt.trail) != start
  has_begun and outcome.verdict == :ruled_out and outcome.run.ending == :delivered
}

// Both are indexes in the list of outcomes.
pub data Pair { key matched: Size, twin: Size? }

pub fn Pair.members(self) -> List<Size> {
  if @twin is some(twin) { [@matched, twin] } else { [@matched] }
}

pub spec fn is_taken(pairs: [Pair], twin: Int) -> Bool {
  any pair in pairs { pair.twin == twin }
}

pub spec fn has_no_repeats(pairs: [Pair]) -> Bool {
  every later, pair in pairs {
    every earlier in 0..later { pair.twin is none or pair.twin != pairs[earlier].twin }
  }
}

// Lists the matches, quickest first, and gives each the closest twin that's still free.
pub fn pair_up(outcomes: [Outcome]) -> List<Pair> {
  claim is_permutation(result.map(pair => pair.matched), matches_in(outcomes))
  claim every pair in result {
    if pair.twin is some(twin) { twin < outcomes.size and can_be_twin(outcomes[twin]) }
  }

  // A run that went wrong, that matched or that ends too soon is never held up as a good example.
  claim every index, outcome in outcomes {
    if outcome.run.ending != :delivered or outcome.verdict != :ruled_out {
      not is_taken(result, index)
    }
  }

  // No run is offered twice, and a match only goes without once every possible twin is taken.
  claim has_no_repeats(result)
  claim if result.any(pair => pair.twin is none) {
    every index, outcome in outcomes {
      if can_be_twin(outcome) { is_taken(result, index) }
    }
  }

  // The quickest match chooses first, and each takes the closest run that's left.
  claim every turn in 1..result.size {
    comes_before(outcomes, result[turn - 1].matched, result[turn].matched)
  }

  claim every turn, pair in result { took_the_best(outcomes, result[..turn], pair) }

  profiles = outcomes.map(outcome => profile_of(outcome))
  var is_free = outcomes.map(outcome => can_be_twin(outcome))
  var pairs = List<Pair>()
  order = matches_in(outcomes).sorted_by(index => (profiles[index].times.last() else 0, index))
  for done, matched in order {
    invariant pairs.map(pair => pair.matched) == order[..done] and is_free.size == outcomes.size
    invariant every index, free in is_free {
      if free {
        can_be_twin(outcomes[index])
      } else {
        not can_be_twin(outcomes[index]) or is_taken(pairs, index)
      }
    }

    invariant every pair in pairs {
      match pair.twin {
        some(twin) => twin < outcomes.size and can_be_twin(outcomes[twin]) and not is_free[twin]
        none => every free in is_free { not free }
      }
    }

    invariant every turn, pair in pairs { took_the_best(outcomes, pairs[..turn], pair) }

    twin = closest(profiles[matched], profiles, is_free)
    prove took_the_best(outcomes, pairs, Pair { matched, twin })
    if twin is some(index) { is_free[index] = false }
    pairs.push(Pair { matched, twin })
  }

  pairs
}

fn matches_in(outcomes: [Outcome]) -> List<Size> {
  claim result == range_list(0, outcomes.size).filter(index => outcomes[index].verdict == :matched)

  var found = List<Size>()
  for index, outcome in outcomes {
    if outcome.verdict == :matched { found.push(index) }
  }

  found
}

// What two runs are compared by. `times` are those of the attempt's events, from its first.
data Profile { depth: Int, stalls: Int, floor: Text, load: Text, times: List<Int> }

// A stop is a stall, unless an obstacle was logged before it and no more than this long ago.
const braking_time = 3 * ms_per_second

fn count_stalls(log: Log) -> Int {
  claim result == stalls_in(log)

  var stalls = 0
  for place, event in log.events {
    if event.kind != :stop { continue }
    obstacle = log.events[..place].last_where(earlier => earlier.kind == :obstacle)
    if obstacle is some(seen) and event.at - seen.at <= braking_time { continue }
    stalls += 1
  }

  stalls
}

fn profile_of(outcome: Outcome) -> Profile {
  claim describes(result, outcome)

  log = outcome.run.log
  zero = outcome.attempt.zero(log)
  Profile {
    depth: outcome.depth,
    stalls: count_stalls(log),
    floor: outcome.run.floor,
    load: outcome.run.load,
    times: outcome.attempt.used().map(place => log.time_at(place) - zero),
  }
}

// The closest twin shares the most steps. After that it has the fewest stalls, then it's the
// nearest in floor and load, and then the nearest in timing.
fn unlikeness(matched: Profile, twin: Profile) -> (Int, Int, Int, Int) {
  claim result == score_of(matched, twin)

  setting = Int(matched.floor != twin.floor) + Int(matched.load != twin.load)
  var timing = 0
  for index, time in twin.times { timing += (time - matched.times[index]).abs() }
  (-twin.depth, twin.stalls, setting, timing)
}

fn closest(matched: Profile, profiles: [Profile], is_free: [Bool]) -> Size? {
  require profiles.size == is_free.size
  claim if result is some(index) { index < is_free.size and is_free[index] }
  claim if result is none {
    every free in is_free { not free }
  }

  claim if result is some(index) { beats_all(matched, profiles, is_free, index) }

  var best: (Size, (Int, Int, Int, Int))? = none
  for index, free in is_free {
    invariant match best {
      some((place, least)) => place < index
        and is_free[place]
        and least == score_of(matched, profiles[place])
        and beats_all(matched, profiles, is_free[..index], place)
      none => every earlier in 0..index { not is_free[earlier] }
    }

    if not free { continue }
    score = unlikeness(matched, profiles[index])
    if best is some((_, least)) and least <= score { continue }
    best = (index, score)
  }

  best?.0
}
