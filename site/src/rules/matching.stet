// The search of one log for a sequence of steps.
import ./runs { Log, start }
import ./steps { Step, fits }

part matching_proof

// How an attempt got through the first steps of a sequence. It has the place in the log that each
// of those steps led to.
pub type Trail = List<Int>

// The place that the trail's next step counts from.
pub fn tip(trail: [Int]) -> Int { trail.last() else start }

pub spec fn follows(log: Log, steps: [Step], trail: [Int]) -> Bool {
  trail.size <= steps.size and every i in 0..trail.size {
    fits(log, steps[i], if i == 0 { start } else { trail[i - 1] }, trail[i])
  }
}

pub spec fn is_match(log: Log, steps: [Step], trail: [Int]) -> Bool {
  trail.size == steps.size and follows(log, steps, trail)
}

// Whether the log ends while this attempt is waiting on its next step.
pub spec fn is_unfinished(log: Log, steps: [Step], trail: [Int]) -> Bool {
  trail.size < steps.size
    and follows(log, steps, trail)
    and log.has_place(tip(trail))
    and steps[trail.size].is_cut_short(log, tip(trail))
}

// `furthest` is an attempt that got through as many steps as any did. `unfinished` is one that the
// end of the log interrupted, if there was any.
pub data Finding { furthest: Trail, unfinished: Trail? = none }

pub type Verdict = matched | undecided | ruled_out

pub fn Finding.verdict(self, steps: [Step]) -> Verdict {
  if @furthest.size == steps.size { return :matched }
  if @unfinished is none { :ruled_out } else { :undecided }
}

// Follows every attempt at once, a step at a time, so that none can hide another.
pub fn search(log: Log, steps: [Step]) -> Finding {
  claim follows(log, steps, result.furthest)
  claim every trail: Trail {
    if follows(log, steps, trail) { trail.size <= result.furthest.size }
  }

  claim if result.unfinished is some(trail) { is_unfinished(log, steps, trail) }
  claim if result.unfinished is none {
    every trail: Trail { not is_unfinished(log, steps, trail) }
  }

  var trails: List<Trail> = [[]]
  var finding = Finding { furthest: [] }
  for done, step in steps {
    invariant stands_for_all(log, steps, done, trails)
    invariant finding.furthest.size == done and follows(log, steps, finding.furthest)
    invariant if finding.unfinished is some(trail) { is_unfinished(log, steps, trail) }
    invariant if finding.unfinished is none {
      every trail: Trail {
        if trail.size < done { not is_unfinished(log, steps, trail) }
      }
    }

    if trails.last_where(trail => step.is_cut_short(log, tip(trail))) is some(trail) {
      finding.unfinished = trail
    }

    longer = advance(log, step, trails)
    proof advancing_loses_none(log, steps, done, trails, longer)
    if longer.is_empty() {
      proof none_goes_further(log, steps, done + 1, longer)
      break
    }

    trails = longer
    finding.furthest = trails[0]
  }

  finding
}

// Takes the trails one step further. What can follow a trail depends only on its tip, so one is
// kept for each place that can be reached. That's the one from the nearest place before it.
fn advance(log: Log, step: Step, trails: [Trail]) -> List<Trail> {
  require every trail in trails { start <= tip(trail) < log.events.size }
  claim every grown in result { grows_from(log, step, trails, grown) }
  claim every to in start..log.events.size {
    if can_reach(log, step, trails, to) { has_tip(result, to) }
  }

  var longer = List<Trail>()
  for to in start..log.events.size {
    invariant every grown in longer { grows_from(log, step, trails, grown) }
    invariant every place in start..to {
      if can_reach(log, step, trails, place) { has_tip(longer, place) }
    }

    trail = trails.last_where(trail => step.leads(log, tip(trail), to)) else continue
    longer.push(trail + [to])
  }

  longer
}
