// How one attempt at a sequence ended, so that the page can say why.
import ./matching { Trail, carries_on, follows, is_over, is_waiting, openings, search, tip, waits }
import ./outlook { Outlook, dead_end, has_hope, is_stuck, might_extend }
import ./runs { Log, Milliseconds, Run, start }
import ./steps { Step }

pub type Fate =
  | completed
  | never_began          // The log doesn't have the sequence's first event.
  | missed               // The next step's event didn't come in time.
  | finished_first       // It hadn't come when the run finished, before the limit was up.
  | spoiled(place: Int)  // An event came that the next step forbids.
  | waiting              // The log ends while the attempt is waiting, as `is_waiting` defines.
  | uncovered            // It ends during an absence, but the attempt is bound to fail later.

// How an attempt that stopped at an absence would fail, even if that absence held.
pub data Failure { trail: Trail, fate: Fate }

pub data Attempt { trail: Trail, fate: Fate, later: Failure? = none }

// The attempt taken on to its later failure, if it has one.
pub fn Attempt.played_out(self) -> Attempt {
  failure = @later else return self
  Attempt { trail: failure.trail, fate: failure.fate }
}

// Whether the log shows that the step, counting from this place, failed in this way.
spec fn shows_failure(run: Run, step: Step, from: Int, fate: Fate) -> Bool {
  log = run.log
  deadline = (if from == start { 0 } else { log.events[from].at }) + 1000 * step.seconds
  is_missing = not step.is_absent and from != start and every i in from + 1..log.events.size {
    log.events[i].kind != step.kind or log.events[i].at > deadline
  }

  match fate {
    :never_began => every event in log.events { event.kind != step.kind }
    :missed => is_missing and deadline <= log.length
    :finished_first => is_missing and deadline > log.length and run.ending != :cut_off
    :spoiled(place) => from < place < log.events.size
      and log.events[place].at <= deadline
      and if step.is_absent {
        log.events[place].kind == step.kind
      } else {
        step.without.has(log.events[place].kind)
      }
    :completed | :waiting | :uncovered => false
  }
}

// Whether the log bears out the attempt, that it ended there, and the reason that the page gives.
pub spec fn is_borne_out(run: Run, steps: [Step], attempt: Attempt) -> Bool {
  trail = attempt.trail
  if not follows(run.log, steps, trail) or not is_over(run, steps, trail) { return false }
  step = steps.get(trail.size) else return attempt.fate == :completed and attempt.later is none
  is_uncovered = step.is_absent and step.outlasts_unspoiled(run.log, tip(trail))
  is_bound_to_fail = is_uncovered and not has_hope(run, steps, trail.size, tip(trail))
  is_later_true = match attempt.later {
    none => not is_bound_to_fail
    some(end) => is_bound_to_fail
      and might_extend(run.log, steps, trail, end.trail)
      and is_stuck(run, steps, end.trail)
      and shows_failure(run, steps[end.trail.size], tip(end.trail), end.fate)
  }

  is_later_true
    and if is_waiting(run, steps, trail) {
      attempt.fate == :waiting
    } else if is_uncovered {
      attempt.fate == :uncovered and is_bound_to_fail
    } else {
      shows_failure(run, step, tip(trail), attempt.fate)
    }
}

// Whether one of these attempts begins as `seed` does, and got as far as any that begins that way.
spec fn has_furthest(log: Log, steps: [Step], seed: Trail, attempts: [Attempt]) -> Bool {
  any attempt in attempts {
    carries_on(log, steps, seed, attempt.trail) and every trail: Trail {
      if carries_on(log, steps, seed, trail) { trail.size <= attempt.trail.size }
    }
  }
}

// Returns how the sequence fared from each event that it could begin with.
pub fn each_attempt(run: Run, steps: [Step]) -> List<Attempt> {
  claim every attempt in result { is_borne_out(run, steps, attempt) }
  claim every seed in openings(run.log, steps) { has_furthest(run.log, steps, seed, result) }

  outlook = Outlook(run, steps)
  seeds = openings(run.log, steps)
  var attempts = List<Attempt>()
  for done, seed in seeds {
    invariant every earlier in seeds[..done] { has_furthest(run.log, steps, earlier, attempts) }

    finding = search(run, steps, outlook, seed: seed)
    evidence = finding.evidence(steps)

    // An attempt can fail at a late step while the same beginning still waits at an early one.
    if evidence.size < finding.furthest.size {
      attempts.push(conclude(run, steps, outlook, finding.furthest))
    }

    attempts.push(conclude(run, steps, outlook, evidence))
  }

  attempts
}

pub fn conclude(run: Run, steps: [Step], outlook: Outlook, trail: Trail) -> Attempt {
  proved require outlook.is_for(run, steps)
  proved require follows(run.log, steps, trail) and is_over(run, steps, trail)
  claim result.trail == trail and is_borne_out(run, steps, result)

  step = steps.get(trail.size) else return Attempt { trail, fate: :completed }
  fate = if waits(run, steps, outlook, trail) {
    Fate.waiting
  } else {
    fate_at(run.log, step, tip(trail))
  }

  if fate is :waiting | :uncovered and dead_end(run, steps, outlook, trail) is some(end) {
    later = Failure { trail: end, fate: fate_at(run.log, steps[end.size], tip(end)) }
    return Attempt { trail, fate, later }
  }

  Attempt { trail, fate }
}

// Why a step didn't pass, for an attempt that isn't waiting on it.
fn fate_at(log: Log, step: Step, from: Int) -> Fate {
  require start <= from < log.events.size

  // The page never says that an event didn't come in time unless the log shows that.
  claim if result == :missed {
    step.deadline(log, from) <= log.length and every i in from + 1..log.events.size {
      log.events[i].kind != step.kind or log.events[i].at > step.deadline(log, from)
    }
  }

  claim if step.outlasts_unspoiled(log, from) { result is :uncovered | :finished_first }

  if not step.is_absent {
    if from == start { return :never_began }
    if is_missed(log, step, from) { return :missed }
  }

  if step.spoiler(log, from) is some(place) { return :spoiled(place) }
  if step.is_absent { :uncovered } else { :finished_first }
}

// Whether the log covers all of the step's time, and doesn't have its event in it. That's just what
// an absence of the same event would ask.
fn is_missed(log: Log, step: Step, from: Int) -> Bool {
  require start <= from < log.events.size

  Step { ..step, is_absent: true }.leads(log, from, from)
}

pub spec fn goes_forward(trail: [Int]) -> Bool {
  every later, place in trail {
    start <= place and every earlier in 0..later { trail[earlier] <= place }
  }
}

// Whether `places` has each of the trail's events once, in order.
spec fn lists_places(places: [Int], trail: [Int]) -> Bool {
  (every place in trail { place == start or places.has(place) }) and every later, place in places {
    place != start and trail.has(place) and every earlier in 0..later { places[earlier] < place }
  }
}

// The places of the events that the attempt used, in order.
pub fn Attempt.used(self) -> List<Int> {
  claim if goes_forward(@trail) { lists_places(result, @trail) }

  var places = List<Int>()
  for place in @trail {
    if place != tip(places) { places.push(place) }
  }

  places
}

// The time of the attempt's first event, which timelines are lined up on.
pub fn Attempt.zero(self, log: Log) -> Milliseconds {
  claim if @trail.all(place => place == start) { result == 0 }
  claim every i, place in @trail {
    if place != start and @trail[..i].all(earlier => earlier == start) {
      result == log.events[place].at
    }
  }

  log.time_at(@trail.first_where(place => place != start) else start)
}
