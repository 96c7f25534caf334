// Looks for events outside the sequence that tell the matches from their twins.
import ./narrowing { Outcome }
import ./pairing { Pair }
import ./runs { Kind }
import ./steps { Step, mentions }
import ./timeline

// Of the `pairs` that were compared, how many have this kind of event on each side.
pub data Clue { key kind: Kind, in_matches: Int, in_twins: Int, pairs: Int }

// With fewer pairs than this, or a smaller difference, a clue would mostly be noise.
const least_pairs = 5
const least_percent = 20
const most_clues = 3

// Both runs of a pair are read over the same stretch, from the start of the timeline to the end of
// the match. A twin whose log ends sooner can't show that an event was absent, so its pair is left
// out. The strongest clue comes first.
pub fn clues(outcomes: [Outcome], pairs: [Pair], steps: [Step]) -> List<Clue> {
  var found = Kind.all.map(kind => Clue { kind, in_matches: 0, in_twins: 0, pairs: 0 })
  for pair in pairs {
    matched = outcomes[pair.matched]
    twin = outcomes[pair.twin else continue]
    until = timeline.reach(matched.run.log, steps, matched.attempt)
    if twin.attempt.zero(twin.run.log) + until > twin.run.log.length { continue }
    for edit clue in found {
      clue.in_matches += Int(has_event(matched, clue.kind, until))
      clue.in_twins += Int(has_event(twin, clue.kind, until))
      clue.pairs += 1
    }
  }

  found.retain(clue => clue.is_telling() and not mentions(steps, clue.kind))
  found.sort_by(clue => -clue.gap())
  found.truncate(most_clues)
  found
}

fn has_event(outcome: Outcome, kind: Kind, until: Int) -> Bool {
  zero = outcome.attempt.zero(outcome.run.log)
  outcome.run.log.events.any(it => it.kind == kind and -timeline.lead_in <= it.at - zero <= until)
}

fn Clue.gap(self) -> Int { (@in_matches - @in_twins).abs() }

fn Clue.is_telling(self) -> Bool {
  @pairs >= least_pairs and 100 * @gap() >= least_percent * @pairs
}
