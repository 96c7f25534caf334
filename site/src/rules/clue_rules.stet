// What a clue means, which `clues` is proved against. The numbers from README.md are written out
// again here, so that the code's can't change unnoticed.
part of clues

// The end of the stretch that both runs of a pair are read over, from each one's first event.
spec fn end_of(outcomes: [Outcome], steps: [Step], pair: Pair) -> Int {
  timeline.reach(outcomes[pair.matched].run.log, steps, outcomes[pair.matched].attempt)
}

spec fn is_compared(outcomes: [Outcome], steps: [Step], pair: Pair) -> Bool {
  index = pair.twin else return false
  twin = outcomes[index]
  twin.attempt.zero(twin.run.log) + end_of(outcomes, steps, pair) <= twin.run.log.length
}

spec fn shows(outcome: Outcome, kind: Kind, end: Int) -> Bool {
  first = outcome.attempt.zero(outcome.run.log)
  any event in outcome.run.log.events {
    event.kind == kind and first - 3000 <= event.at <= first + end
  }
}

spec fn is_in_match(outcomes: [Outcome], steps: [Step], pair: Pair, kind: Kind) -> Bool {
  is_compared(outcomes, steps, pair)
    and shows(outcomes[pair.matched], kind, end_of(outcomes, steps, pair))
}

spec fn is_in_twin(outcomes: [Outcome], steps: [Step], pair: Pair, kind: Kind) -> Bool {
  twin = pair.twin else return false
  is_compared(outcomes, steps, pair) and shows(outcomes[twin], kind, end_of(outcomes, steps, pair))
}

spec fn has_right_counts(outcomes: [Outcome], pairs: [Pair], steps: [Step], clue: Clue) -> Bool {
  clue.pairs == pairs.count(pair => is_compared(outcomes, steps, pair))
    and clue.in_matches == pairs.count(pair => is_in_match(outcomes, steps, pair, clue.kind))
    and clue.in_twins == pairs.count(pair => is_in_twin(outcomes, steps, pair, clue.kind))
}

spec fn strength(clue: Clue) -> Int {
  max(clue.in_matches - clue.in_twins, clue.in_twins - clue.in_matches)
}

spec fn deserves_a_place(steps: [Step], clue: Clue) -> Bool {
  clue.pairs >= 5 and 5 * strength(clue) >= clue.pairs and not mentions(steps, clue.kind)
}
