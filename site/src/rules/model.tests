// A slow and plain version of README.md's rules, for tests to compare the page with. It shares only
// types with the real code, so that one slip can't change both. Keep it that way.
import ./clues { Clue }
import ./matching { Verdict }
import ./runs { Event, Kind, Log, Run }
import ./steps { Step }

// An attempt has an entry for each step that it passed: the index of the last event that it had
// used by then, or -1 if it had used none.
fn last_used(attempt: [Int]) -> Int { attempt.last() else -1 }

// Every entry that the step could add to an attempt whose last event is `from`.
fn ways_on(log: Log, step: Step, from: Int) -> List<Int> {
  deadline = (if from < 0 { 0 } else { log.events[from].at }) + 1000 * step.seconds
  later = log.events[from + 1..]
  if step.is_absent {
    was_seen = later.any(it => it.kind == step.kind and it.at <= deadline)
    return if was_seen or log.length < deadline { [] } else { [from] }
  }

  var ways = List<Int>()
  for i, it in later {
    is_clear = later[..i].all(between => not step.without.has(between.kind))
    if it.kind == step.kind and (from < 0 or it.at <= deadline and is_clear) {
      ways.push(from + 1 + i)
    }
  }

  ways
}

// Tries every choice of events, and returns each attempt at every stage that it reached.
fn attempts_from(log: Log, steps: [Step], attempt: List<Int>) -> List<List<Int>> {
  var found: List<List<Int>> = [attempt]
  step = steps.get(attempt.size) else return found
  for way in ways_on(log, step, last_used(attempt)) {
    found += attempts_from(log, steps, attempt + [way])
  }

  found
}

// The log as it would be if it had gone on with nothing more happening.
fn gone_quiet(log: Log) -> Log { Log { events: log.events, length: log.length + 100_000 } }

// Lets the recording go on in the way that suits the next step best, and sees whether that helps.
fn is_interrupted(log: Log, steps: [Step], attempt: [Int]) -> Bool {
  step = steps.get(attempt.size) else return false
  from = last_used(attempt)
  if from < 0 and not step.is_absent { return false }
  var events = copy log.events
  if not step.is_absent { events.push(Event { at: log.length + 1, kind: step.kind }) }
  ways_on(Log { events, length: log.length + 100_000 }, step, from) != ways_on(log, step, from)
}

fn is_waiting(run: Run, steps: [Step], attempt: List<Int>) -> Bool {
  if not is_interrupted(run.log, steps, attempt) { return false }
  if run.ending == :cut_off { return not breaks_an_absence_from_the_start(run.log, steps) }
  steps[attempt.size].is_absent and would_match(run.log, steps, attempt)
}

fn would_match(log: Log, steps: [Step], attempt: List<Int>) -> Bool {
  attempts_from(gone_quiet(log), steps, attempt).any(it => it.size == steps.size)
}

// For an attempt that stops at an uncovered absence and is bound to fail, the way of going on that
// passes the most steps, and of those the one whose events are earliest.
pub fn later_failure(run: Run, steps: [Step], attempt: List<Int>) -> List<Int>? {
  if not is_interrupted(run.log, steps, attempt) or not steps[attempt.size].is_absent {
    return none
  }

  ways = attempts_from(gone_quiet(run.log), steps, attempt)
  is_open = ways.any(way => {
    step = steps.get(way.size) else return true
    is_awaited = not step.is_absent and (last_used(way) < 0 or is_interrupted(run.log, steps, way))
    run.ending == :cut_off and is_awaited
  })

  if is_open { none } else { ways.min_by(way => (-way.size, copy way)) }
}

// Orders attempts so that the one whose events are latest, from its last backward, comes last.
fn lateness(attempt: [Int]) -> List<Int> { attempt.reversed() }

// `shown` is the attempt that the run's lane has.
pub data Judgment { verdict: Verdict, depth: Int, shown: List<Int> }

pub fn judge(run: Run, steps: [Step]) -> Judgment {
  attempts = attempts_from(run.log, steps, [])
  depth = furthest_of(attempts).size
  shown = shown_of(run, steps, attempts)
  if depth == steps.size { return Judgment { verdict: :matched, depth, shown } }
  is_open = if run.ending == :cut_off {
    not breaks_an_absence_from_the_start(run.log, steps)
  } else {
    would_match(run.log, steps, [])
  }

  Judgment { verdict: if is_open { :undecided } else { :ruled_out }, depth, shown }
}

fn leading_absences(steps: [Step]) -> Int {
  steps.find_where(it => not it.is_absent) else steps.size
}

fn breaks_an_absence_from_the_start(log: Log, steps: [Step]) -> Bool {
  steps[..leading_absences(steps)].any(step => {
    log.events.any(it => it.kind == step.kind and it.at <= 1000 * step.seconds)
  })
}

// A match, or else a waiting attempt, or else the furthest.
fn shown_of(run: Run, steps: [Step], attempts: [List<Int>]) -> List<Int> {
  furthest = furthest_of(attempts)
  if furthest.size == steps.size { return furthest }
  waiting = attempts.filter(it => is_waiting(run, steps, it))
  waiting.max_by(it => (it.size, lateness(it))) else furthest
}

fn furthest_of(attempts: [List<Int>]) -> List<Int> {
  attempts.max_by(it => (it.size, -last_used(it), lateness(it))) else panic("there's an attempt")
}

// The attempt that explains this beginning's verdict, after the furthest if that passed more steps.
fn listed_from(run: Run, steps: [Step], beginning: List<Int>) -> List<List<Int>> {
  attempts = attempts_from(run.log, steps, beginning)
  (furthest, shown) = (furthest_of(attempts), shown_of(run, steps, attempts))
  if furthest.size > shown.size { [furthest, shown] } else { [shown] }
}

// The attempts that are listed when a run is opened. They come from each event that can begin the
// sequence, unless the run never gets past the absences before that.
pub fn listed_attempts(run: Run, steps: [Step]) -> List<List<Int>> {
  absences = leading_absences(steps)
  whole = judge(run, steps)
  if whole.depth < absences or absences == steps.size { return [whole.shown] }
  attempts_from(run.log, steps, [])
    .filter(it => it.size == absences + 1)
    .flat_map(it => listed_from(run, steps, it))
}

// A run with its judgment, and the times of the events in the attempt that's shown.
pub data Case { run: Run, judgment: Judgment, times: List<Int> }

pub fn case_of(run: Run, steps: [Step]) -> Case {
  judgment = judge(run, steps)
  var times = List<Int>()
  for index, place in judgment.shown {
    if not steps[index].is_absent { times.push(run.log.events[place].at) }
  }

  Case { run, judgment, times }
}

pub fn could_be_twin(case: Case) -> Bool {
  case.times.size > 0 and case.judgment.verdict == :ruled_out and case.run.ending == :delivered
}

pub fn stalls(log: Log) -> Int {
  var count = 0
  for i, it in log.events {
    has_cause = log.events[..i].any(seen => seen.kind == :obstacle and it.at - seen.at <= 3000)
    if it.kind == :stop and not has_cause { count += 1 }
  }

  count
}

// The twin with the lowest rank is chosen.
fn rank(matched: Case, twin: Case) -> List<Int> {
  zero = twin.times[0]
  shared = [matched.run.floor == twin.run.floor, matched.run.load == twin.run.load].count(it => it)
  var drift = 0
  for i, time in twin.times {
    drift += (time - zero - (matched.times[i] - matched.times[0])).abs()
  }

  [-twin.judgment.depth, stalls(twin.run.log), -shared, drift, twin.run.id]
}

// Each match with its twin, in the order that they're listed. Ids have to rise through the list.
pub fn pairs(cases: [Case]) -> List<(Case, Case?)> {
  matches = cases
    .filter(it => it.judgment.verdict == :matched)
    .sorted_by(it => ((it.times.last() else 0) - (it.times.first() else 0), it.run.id))

  var free = cases.filter(it => could_be_twin(it))
  var found = List<(Case, Case?)>()
  for matched in matches {
    twin = copy free.min_by(it => rank(matched, it))
    free.retain(it => it.run.id != twin?.run.id)
    found.push((matched, twin))
  }

  found
}

// The time from a match's first event to its last, or to the end of an absence if that's later.
fn length_of(matched: Case, steps: [Step]) -> Int {
  var latest_event = 0, end = 0
  for index, step in steps {
    if not step.is_absent {
      latest_event = matched.run.log.events[matched.judgment.shown[index]].at
    }

    end = max(end, latest_event + if step.is_absent { 1000 * step.seconds } else { 0 })
  }

  end - matched.times[0]
}

fn has_kind(case: Case, kind: Kind, length: Int) -> Bool {
  case.run.log.events.any(it => it.kind == kind and -3000 <= it.at - case.times[0] <= length)
}

pub fn clues(paired: [(Case, Case?)], steps: [Step]) -> List<Clue> {
  var named = steps.map(step => step.kind)
  for index, step in steps.filter(step => not step.is_absent) {
    if index > 0 { named += step.without }
  }

  var found = List<Clue>()
  for kind in Kind.all {
    var clue = Clue { kind, in_matches: 0, in_twins: 0, pairs: 0 }
    for (matched, other) in paired {
      twin = other else continue
      length = length_of(matched, steps)
      if twin.run.log.length - twin.times[0] < length { continue }
      clue.pairs += 1
      if has_kind(matched, kind, length) { clue.in_matches += 1 }
      if has_kind(twin, kind, length) { clue.in_twins += 1 }
    }

    is_wide = 5 * (clue.in_matches - clue.in_twins).abs() >= clue.pairs
    if clue.pairs >= 5 and is_wide and not named.has(kind) { found.push(clue) }
  }

  found.sorted_by(it => -(it.in_matches - it.in_twins).abs())[..min(found.size, 3)]
}
