// The search of one log for a sequence of steps.
import ./outlook { Outlook, are_spoilers, has_hope }
import ./runs { Log, Run, start }
import ./steps { Step, breaks_early_absence, fits }

part matching_proof

// How an attempt got through the first steps of a sequence. It has the place in the log that each
// of those steps led to.
pub type Trail = List<Int>

// The place that the trail's next step counts from.
pub fn tip(trail: [Int]) -> Int { trail.last() else start }

pub spec fn follows(log: Log, steps: [Step], trail: [Int]) -> Bool {
  trail.size <= steps.size and every i in 0..trail.size {
    fits(log, steps[i], if i == 0 { start } else { trail[i - 1] }, trail[i])
  }
}

pub spec fn is_match(log: Log, steps: [Step], trail: [Int]) -> Bool {
  trail.size == steps.size and follows(log, steps, trail)
}

// Whether the log ends while this attempt is waiting on its next step.
pub spec fn is_waiting(run: Run, steps: [Step], trail: [Int]) -> Bool {
  trail.size < steps.size
    and follows(run.log, steps, trail)
    and run.log.has_place(tip(trail))
    and waits_at(run, steps, trail.size, tip(trail))
}

// An attempt can only wait on a step that outlasts the log unspoiled. If the log was cut off, any
// attempt that has used an event then does. Otherwise the step has to be an absence, and the
// attempt mustn't be bound to fail later.
pub spec fn waits_at(run: Run, steps: [Step], index: Int, from: Int) -> Bool {
  steps[index].outlasts_unspoiled(run.log, from)
    and (run.ending == :cut_off and from != start
      or steps[index].is_absent and has_hope(run, steps, index, from))
}

pub fn waits(run: Run, steps: [Step], outlook: Outlook, trail: Trail) -> Bool {
  require trail.size < steps.size and start <= tip(trail) < run.log.events.size
  proved require outlook.is_for(run, steps)
  claim result == waits_at(run, steps, trail.size, tip(trail))

  (index, from) = (trail.size, tip(trail))
  step = steps[index]
  if not step.outlasts(run.log, from) or outlook.spoilers[index][from + 1] is not none {
    return false
  }

  if run.ending == :cut_off and from != start { return true }
  step.is_absent and not outlook.is_hopeless(index, from)
}

// Whether the attempt is complete, or waiting, or else unable to go any further.
pub spec fn is_over(run: Run, steps: [Step], trail: [Int]) -> Bool {
  step = steps.get(trail.size) else return true
  is_waiting(run, steps, trail)
    or every to in start..run.log.events.size { not fits(run.log, step, tip(trail), to) }
}

// `furthest` is an attempt that got through as many steps as any did. `waiting` is one that the
// end of the log left waiting, if there was any.
pub data Finding { furthest: Trail, waiting: Trail? = none }

pub type Verdict = matched | undecided | ruled_out

// Whether a whole new attempt could have begun in the part of the log that was lost.
pub fn may_begin_unseen(run: Run, steps: [Step]) -> Bool {
  run.ending == :cut_off and not breaks_early_absence(run.log, steps)
}

pub fn Finding.verdict(self, run: Run, steps: [Step]) -> Verdict {
  if @furthest.size == steps.size { return :matched }
  if @waiting is not none or may_begin_unseen(run, steps) { :undecided } else { :ruled_out }
}

// The trail that explains the verdict.
pub fn Finding.evidence(self, steps: [Step]) -> Trail {
  if @furthest.size == steps.size { @furthest } else { @waiting else @furthest }
}

// Whether the trail passes its steps, and begins as `seed` does.
pub spec fn carries_on(log: Log, steps: [Step], seed: [Int], trail: [Int]) -> Bool {
  follows(log, steps, trail)
    and seed.size <= trail.size
    and every i in 0..seed.size { trail[i] == seed[i] }
}

// Whether each step of `other` led to a place no later than the same step of `trail` did.
pub spec fn is_no_later(other: [Int], trail: [Int]) -> Bool {
  other.size == trail.size and every i in 0..trail.size { other[i] <= trail[i] }
}

// Of the attempts that passed as many steps, the one to show is the first to reach its last event.
// Its other events are then as late as they can be, so that it has no false start.
pub spec fn is_first_there(log: Log, steps: [Step], seed: [Int], trail: [Int]) -> Bool {
  every other: Trail {
    if carries_on(log, steps, seed, other) and other.size == trail.size {
      tip(trail) < tip(other) or tip(trail) == tip(other) and is_no_later(other, trail)
    }
  }
}

// Of the waiting attempts, the one to show passed the most steps, and each as late as any did.
pub spec fn is_last_waiting(run: Run, steps: [Step], seed: [Int], trail: [Int]) -> Bool {
  is_waiting(run, steps, trail) and every other: Trail {
    if carries_on(run.log, steps, seed, other) and is_waiting(run, steps, other) {
      other.size < trail.size or is_no_later(other, trail)
    }
  }
}

// Follows every attempt at once, a step at a time, so that none can hide another. With a `seed`, it
// follows only those that begin that way.
pub fn search(run: Run, steps: [Step], outlook: Outlook, seed: Trail = []) -> Finding {
  proved require outlook.is_for(run, steps) and follows(run.log, steps, seed)
  claim carries_on(run.log, steps, seed, result.furthest)
  claim every trail: Trail {
    if carries_on(run.log, steps, seed, trail) { trail.size <= result.furthest.size }
  }

  claim is_over(run, steps, result.furthest)
    and is_first_there(run.log, steps, seed, result.furthest)
  claim if result.waiting is some(trail) { is_last_waiting(run, steps, seed, trail) }
  claim if result.waiting is some(trail) { carries_on(run.log, steps, seed, trail) }
  claim if result.waiting is none {
    every trail: Trail {
      if carries_on(run.log, steps, seed, trail) { not is_waiting(run, steps, trail) }
    }
  }

  log = run.log
  var trails: List<Trail> = [seed]
  var finding = Finding { furthest: seed }
  for done in seed.size..steps.size {
    invariant stands_for_all(log, steps, seed, done, trails)
    invariant finding.furthest.size == done and carries_on(log, steps, seed, finding.furthest)
    invariant is_by_tip(trails) and are_latest(log, steps, seed, trails)
    invariant stands_for_waiting(run, steps, seed, done, finding.waiting)

    step = steps[done]
    if trails.last_where(trail => waits(run, steps, outlook, trail)) is some(trail) {
      finding.waiting = trail
    }

    prove stands_for_waiting(run, steps, seed, done + 1, finding.waiting)
    longer = advance(log, step, outlook.spoilers[done], trails)
    proof advancing_loses_none(log, steps, seed, done, trails, longer)
    proof advancing_keeps_latest(log, steps, seed, done, trails, longer)
    if longer.is_empty() {
      proof none_goes_further(log, steps, seed, done + 1, longer)
      break
    }

    trails = longer
    finding.furthest = trails[0]
  }

  finding
}

// Returns a seed for each event that the sequence can begin with, in the order of the log. If an
// absence before that event doesn't pass, the only seed is the attempt that stopped there.
pub fn openings(log: Log, steps: [Step]) -> List<Trail> {
  claim every seed in result { follows(log, steps, seed) }

  var trails: List<Trail> = [[]]
  for done, step in steps {
    longer = advance(log, step, step.spoilers(log), trails)
    proof advancing_loses_none(log, steps, [], done, trails, longer)
    if step.is_absent and longer.is_empty() { break }
    trails = longer
    if not step.is_absent { break }
  }

  trails
}

// Takes the trails one step further. What can follow a trail depends only on its tip, so one is
// kept for each place that can be reached. That's the one from the nearest place before it.
fn advance(log: Log, step: Step, spoilers: [Int?], trails: [Trail]) -> List<Trail> {
  proved require every trail in trails { start <= tip(trail) < log.events.size }
  proved require are_spoilers(log, step, spoilers) and is_by_tip(trails)
  proved require every trail in trails { tip(trail) != start or trails.size == 1 }
  claim every grown in result { grows_from(log, step, trails, grown) }
  claim every to in start..log.events.size {
    if can_reach(log, step, trails, to) { has_tip(result, to) }
  }

  claim is_by_tip(result)
  claim every grown in result { grows_from_nearest(log, step, trails, grown) }

  var longer = List<Trail>(), behind = 0
  for to in start..log.events.size {
    invariant is_by_tip(longer) and every grown in longer { tip(grown) < to }

    // If the step doesn't lead here from the nearest trail, it doesn't from any.
    nearest_place = if step.is_absent { to } else { to - 1 }
    while behind < trails.size and tip(trails[behind]) <= nearest_place { behind += 1 }
    if behind == 0 { continue }
    trail = trails[behind - 1]
    if step.leads_given(log, tip(trail), to, spoilers[tip(trail) + 1]) { longer.push(trail + [to]) }
  }

  longer
}
