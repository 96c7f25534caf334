// Looks for events outside the sequence that tell the matches from their twins.
import ./narrowing { Outcome }
import ./pairing { Pair }
import ./runs { Kind }
import ./steps { Step, mentions }
import ./timeline

part clue_rules

// Of the `pairs` that were compared, how many have this kind of event on each side.
pub data Clue { key kind: Kind, in_matches: Int, in_twins: Int, pairs: Int }

// With fewer pairs than this, or a smaller difference, a clue would mostly be noise.
const least_pairs = 5
const least_percent = 20
const most_clues = 3

// Both runs of a pair are read over the same stretch, from the start of the timeline to the end of
// the match. A twin whose log ends sooner can't show that an event was absent, so its pair is left
// out. The strongest clue comes first.
pub fn clues(outcomes: [Outcome], pairs: [Pair], steps: [Step]) -> List<Clue> {
  claim every clue in result {
    has_right_counts(outcomes, pairs, steps, clue) and deserves_a_place(steps, clue)
  }

  claim result.size <= 3
  claim every later, clue in result {
    every earlier in 0..later {
      result[earlier].kind != clue.kind and strength(result[earlier]) >= strength(clue)
    }
  }

  // A clue is only left out for three that are as strong.
  claim every clue: Clue {
    if has_right_counts(outcomes, pairs, steps, clue) and deserves_a_place(steps, clue) {
      result.has(clue) or result.size == 3 and strength(result[2]) >= strength(clue)
    }
  }

  strongest(count_each_kind(outcomes, pairs, steps), steps)
}

fn count_each_kind(outcomes: [Outcome], pairs: [Pair], steps: [Step]) -> List<Clue> {
  claim result.map(clue => clue.kind) == Kind.all
  claim every clue in result { has_right_counts(outcomes, pairs, steps, clue) }

  var found = Kind.all.map(kind => Clue { kind, in_matches: 0, in_twins: 0, pairs: 0 })
  for done, pair in pairs {
    invariant found.size == Kind.all.size
    invariant every i, clue in found {
      clue.kind == Kind.all[i] and has_right_counts(outcomes, pairs[..done], steps, clue)
    }

    matched = outcomes[pair.matched]
    twin = outcomes[pair.twin else continue]
    until = timeline.reach(matched.run.log, steps, matched.attempt)
    if twin.attempt.zero(twin.run.log) + until > twin.run.log.length { continue }
    for next, edit clue in found {
      invariant found.size == Kind.all.size
      invariant every i, it in found {
        it.kind == Kind.all[i]
          and has_right_counts(outcomes, pairs[..if i < next { done + 1 } else { done }], steps, it)
      }

      clue.in_matches += Int(has_event(matched, clue.kind, until))
      clue.in_twins += Int(has_event(twin, clue.kind, until))
      clue.pairs += 1
    }
  }

  found
}

fn strongest(take found: List<Clue>, steps: [Step]) -> List<Clue> {
  found.retain(clue => clue.is_telling() and not mentions(steps, clue.kind))
  found.sort_by(clue => -clue.gap())
  found.truncate(most_clues)
  found
}

fn has_event(outcome: Outcome, kind: Kind, until: Int) -> Bool {
  claim result == shows(outcome, kind, until)

  zero = outcome.attempt.zero(outcome.run.log)
  outcome.run.log.events.any(it => it.kind == kind and -timeline.lead_in <= it.at - zero <= until)
}

fn Clue.gap(self) -> Int { (@in_matches - @in_twins).abs() }

fn Clue.is_telling(self) -> Bool {
  @pairs >= least_pairs and 100 * @gap() >= least_percent * @pairs
}
