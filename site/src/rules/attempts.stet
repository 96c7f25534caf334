// How one attempt at a sequence ended, so that the page can say why.
import ./matching { Trail, carries_on, follows, is_over, is_unfinished, openings, search, tip }
import ./runs { Log, Tenths, start }
import ./steps { Step }

pub type Fate =
  | completed
  | never_began          // The log doesn't have the sequence's first event.
  | missed               // The next step's event didn't come in time.
  | spoiled(place: Int)  // An event came that the next step forbids.
  | cut_short

pub data Attempt { trail: Trail, fate: Fate }

// Whether the log bears out the attempt, that it ended there, and the reason that the page gives.
pub spec fn is_borne_out(log: Log, steps: [Step], attempt: Attempt) -> Bool {
  if not follows(log, steps, attempt.trail) or not is_over(log, steps, attempt.trail) {
    return false
  }

  step = steps.get(attempt.trail.size) else return attempt.fate == :completed
  from = tip(attempt.trail)
  deadline = (if from == start { 0 } else { log.events[from].at }) + 10 * step.seconds
  is_waiting = is_unfinished(log, steps, attempt.trail)
  match attempt.fate {
    :completed => false
    :never_began => not is_waiting and every event in log.events { event.kind != step.kind }
    :missed => not is_waiting
      and not step.is_absent
      and deadline <= log.length
      and every i in from + 1..log.events.size {
        log.events[i].kind != step.kind or log.events[i].at > deadline
      }
    :spoiled(place) => not is_waiting
      and from < place < log.events.size
      and log.events[place].at <= deadline
      and if step.is_absent {
        log.events[place].kind == step.kind
      } else {
        step.without.has(log.events[place].kind)
      }
    :cut_short => is_waiting
  }
}

// Whether one of these attempts begins as `seed` does, and got as far as any that begins that way.
spec fn has_furthest(log: Log, steps: [Step], seed: Trail, attempts: [Attempt]) -> Bool {
  any attempt in attempts {
    carries_on(log, steps, seed, attempt.trail) and every trail: Trail {
      if carries_on(log, steps, seed, trail) { trail.size <= attempt.trail.size }
    }
  }
}

// Returns how the sequence fared from each event that it could begin with.
pub fn each_attempt(log: Log, steps: [Step]) -> List<Attempt> {
  claim every attempt in result { is_borne_out(log, steps, attempt) }
  claim every seed in openings(log, steps) { has_furthest(log, steps, seed, result) }

  seeds = openings(log, steps)
  var attempts = List<Attempt>()
  for done, seed in seeds {
    invariant every earlier in seeds[..done] { has_furthest(log, steps, earlier, attempts) }

    finding = search(log, steps, seed: seed)
    evidence = finding.evidence(steps)

    // An attempt can fail at a late step while the same beginning still waits at an early one.
    if evidence.size < finding.furthest.size {
      attempts.push(conclude(log, steps, finding.furthest))
    }

    attempts.push(conclude(log, steps, evidence))
  }

  attempts
}

pub fn conclude(log: Log, steps: [Step], trail: Trail) -> Attempt {
  proved require follows(log, steps, trail) and is_over(log, steps, trail)
  claim result.trail == trail and is_borne_out(log, steps, result)

  step = steps.get(trail.size) else return Attempt { trail, fate: :completed }
  Attempt { trail, fate: fate_at(log, step, tip(trail)) }
}

fn fate_at(log: Log, step: Step, from: Int) -> Fate {
  require start <= from < log.events.size

  // The page never says that an event didn't come unless the log shows that.
  claim if result == :missed {
    step.deadline(log, from) <= log.length and every i in from + 1..log.events.size {
      log.events[i].kind != step.kind or log.events[i].at > step.deadline(log, from)
    }
  }

  claim if step.is_cut_short(log, from) { result == :cut_short }

  if not step.is_absent {
    if from == start { return :never_began }
    if Step { ..step, is_absent: true }.leads(log, from, from) { return :missed }
  }

  if step.spoiler(log, from) is some(place) { :spoiled(place) } else { :cut_short }
}

pub spec fn goes_forward(trail: [Int]) -> Bool {
  every later, place in trail {
    start <= place and every earlier in 0..later { trail[earlier] <= place }
  }
}

// Whether `places` has each of the trail's events once, in order.
spec fn lists_places(places: [Int], trail: [Int]) -> Bool {
  (every place in trail { place == start or places.has(place) }) and every later, place in places {
    place != start and trail.has(place) and every earlier in 0..later { places[earlier] < place }
  }
}

// The places of the events that the attempt used, in order.
pub fn Attempt.used(self) -> List<Int> {
  claim if goes_forward(@trail) { lists_places(result, @trail) }

  var places = List<Int>()
  for place in @trail {
    if place != tip(places) { places.push(place) }
  }

  places
}

// The time of the attempt's first event, which timelines are lined up on.
pub fn Attempt.zero(self, log: Log) -> Tenths {
  claim if @trail.all(place => place == start) { result == 0 }
  claim every i, place in @trail {
    if place != start and @trail[..i].all(earlier => earlier == start) {
      result == log.events[place].at
    }
  }

  log.time_at(@trail.first_where(place => place != start) else start)
}
