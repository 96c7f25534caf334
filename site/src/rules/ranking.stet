// The order of the matches and the choice of their twins, which `pair_up` is proved against.
part of pairing

// The times of the events that a run's attempt used, from its first.
spec fn offsets(outcome: Outcome) -> [Int] {
  log = outcome.run.log
  outcome.attempt.used().map(place => log.time_at(place) - outcome.attempt.zero(log))
}

spec fn duration(outcome: Outcome) -> Int { offsets(outcome).last() else 0 }

// Matches that are as quick as each other stay in the order of their runs.
spec fn comes_before(outcomes: [Outcome], first: Int, second: Int) -> Bool {
  (duration(outcomes[first]), first) <= (duration(outcomes[second]), second)
}

spec fn is_stall(log: Log, place: Int) -> Bool {
  log.events[place].kind == :stop and every earlier in 0..place {
    log.events[earlier].kind != :obstacle or log.events[earlier].at + 3000 < log.events[place].at
  }
}

spec fn stalls_in(log: Log) -> Int {
  range_list(0, log.events.size).count(place => is_stall(log, place))
}

spec fn settings_shared(matched: Outcome, twin: Outcome) -> Int {
  Int(matched.run.floor == twin.run.floor) + Int(matched.run.load == twin.run.load)
}

spec fn drift(matched: Outcome, twin: Outcome) -> Int { distance(offsets(matched), offsets(twin)) }

// Adds up how far apart the two are at each event that both have.
spec fn distance(a: [Int], b: [Int]) -> Int {
  range_list(0, min(a.size, b.size)).sum(i => (a[i] - b[i]).abs())
}

// The ranking of twins, as README.md gives it. All three are indexes in the list of outcomes.
spec fn is_no_worse(outcomes: [Outcome], matched: Int, twin: Int, rival: Int) -> Bool {
  (m, a, b) = (outcomes[matched], outcomes[twin], outcomes[rival])
  if a.depth != b.depth { return a.depth > b.depth }
  if stalls_in(a.run.log) != stalls_in(b.run.log) {
    return stalls_in(a.run.log) < stalls_in(b.run.log)
  }

  if settings_shared(m, a) != settings_shared(m, b) {
    return settings_shared(m, a) > settings_shared(m, b)
  }

  if drift(m, a) != drift(m, b) { return drift(m, a) < drift(m, b) }
  twin <= rival
}

// Whether this pair's twin is the best of those that the earlier pairs left.
spec fn took_the_best(outcomes: [Outcome], earlier: [Pair], pair: Pair) -> Bool {
  every rival, outcome in outcomes {
    if can_be_twin(outcome) and not is_taken(earlier, rival) {
      pair.twin is some(twin) and is_no_worse(outcomes, pair.matched, twin, rival)
    }
  }
}

// The rest is for the proof, and shows that comparing profiles ranks the runs themselves.
spec fn describes(profile: Profile, outcome: Outcome) -> Bool {
  profile.depth == outcome.depth
    and profile.stalls == stalls_in(outcome.run.log)
    and profile.floor == outcome.run.floor
    and profile.load == outcome.run.load
    and profile.times == offsets(outcome)
}

spec fn score_of(matched: Profile, twin: Profile) -> (Int, Int, Int, Int) {
  setting = Int(matched.floor != twin.floor) + Int(matched.load != twin.load)
  (-twin.depth, twin.stalls, setting, distance(matched.times, twin.times))
}

spec fn beats_all(matched: Profile, profiles: [Profile], is_free: [Bool], best: Int) -> Bool {
  every rival, free in is_free {
    (ours, theirs) = (score_of(matched, profiles[best]), score_of(matched, profiles[rival]))
    if free { ours < theirs or ours == theirs and best <= rival }
  }
}
