// What one step of a sequence asks of a log.
import unicode
import ./runs { Kind, Log, ms_per_second, start }

pub const max_seconds = 30

pub type Seconds = Int where 1 <= it <= max_seconds

// Reads a limit as someone has typed it, in the digits of any script.
pub fn read_seconds(typed: Str) -> Seconds? {
  var plain = ""
  for char in unicode.trim(typed).chars {
    if unicode.digit_value(char) is some(digit) {
      plain.add("{digit}")
    } else {
      plain.push_char(char)
    }
  }

  Seconds.of(try plain.to_int())
}

// A step's time counts from the last event that an earlier step matched. It asks either that its
// kind of event happens within that time, with none of the kinds in `without` on the way, or that
// it's absent for all of that time. The first event of a sequence may come anywhere in a run.
pub data Step {
  kind: Kind,
  is_absent: Bool = false,
  seconds: Seconds = 5,
  without: List<Kind> = [],
}

pub fn Step.limit(self) -> Int { @seconds * ms_per_second }

// This is the definition that the search is proved against. It says whether the step can lead from
// one place in the log to another. An absence uses no event, so it stays where it is.
pub spec fn fits(log: Log, step: Step, from: Int, to: Int) -> Bool {
  if not log.has_place(from) or not log.has_place(to) { return false }
  began = if from == start { 0 } else { log.events[from].at }
  deadline = began + step.seconds * 1000
  if step.is_absent {
    return to == from and deadline <= log.length and every i in from + 1..log.events.size {
      log.events[i].kind != step.kind or log.events[i].at > deadline
    }
  }

  if to <= from or log.events[to].kind != step.kind { return false }
  from == start
    or log.events[to].at <= deadline
      and every i in from + 1..to { not step.without.has(log.events[i].kind) }
}

// The last moment that the step looks at, if it counts from this place.
pub fn Step.deadline(self, log: Log, from: Int) -> Int {
  require start <= from < log.events.size

  log.time_at(from) + @limit()
}

// Whether an event of this kind spoils the step, if it comes before the step is over.
pub fn Step.forbids(self, kind: Kind) -> Bool {
  if @is_absent { kind == @kind } else { @without.has(kind) }
}

// Whether the step at this index is the sequence's first event, which has no time limit.
pub fn is_opening(steps: [Step], index: Size) -> Bool {
  steps.find_where(step => not step.is_absent) == index
}

// Whether the sequence asks anything about this kind of event. A step that's moved to the front
// keeps its `without` in case it's moved back, but that has no effect there and isn't shown.
pub fn mentions(steps: [Step], kind: Kind) -> Bool {
  claim result == any index, step in steps {
    step.kind == kind
      or not step.is_absent
        and step.without.has(kind)
        and steps[..index].any(it => not it.is_absent)
  }

  for index, step in steps {
    if step.kind == kind or step.forbids(kind) and not is_opening(steps, index) { return true }
  }

  false
}

// Returns the first event after `from` that comes within the step's time and is forbidden by it.
pub fn Step.spoiler(self, log: Log, from: Int) -> Int? {
  require start <= from < log.events.size

  deadline = @deadline(log, from)
  for place in from + 1..log.events.size {
    event = log.events[place]
    if event.at > deadline { break }
    if @forbids(event.kind) { return place }
  }

  none
}

// The spoiler for every place in one pass, with that of `start` first.
pub fn Step.spoilers(self, log: Log) -> List<Int?> {
  claim result.size == log.events.size + 1
  claim every from in start..log.events.size { result[from + 1] == @spoiler(log, from) }

  var found: List<Int?> = List.filled(log.events.size + 1, none)
  var next: Int? = none
  for from in reverse start..log.events.size {
    // The places from `from` on are done, and `next` is the first forbidden event among them.
    invariant found.size == log.events.size + 1
    invariant every place in start..log.events.size {
      found[place + 1] == if place >= from { @spoiler(log, place) } else { none }
    }

    invariant if next is some(place) {
      max(from, 0) <= place < log.events.size and @forbids(log.events[place].kind)
    }

    invariant every place in max(from, 0)..(next else log.events.size) {
      not @forbids(log.events[place].kind)
    }

    if next is some(place) and log.events[place].at <= @deadline(log, from) {
      found[from + 1] = place
    }

    if from != start and @forbids(log.events[from].kind) { next = from }
  }

  found
}

// Whether the log breaks an absence that counts from the run's start. No later event can undo that.
pub fn breaks_early_absence(log: Log, steps: [Step]) -> Bool {
  claim result == any index, step in steps {
    (every i in 0..=index { steps[i].is_absent })
      and any event in log.events { event.kind == step.kind and event.at <= 1000 * step.seconds }
  }

  for step in steps {
    if not step.is_absent { break }
    if step.spoiler(log, start) is not none { return true }
  }

  false
}

pub fn Step.leads(self, log: Log, from: Int, to: Int) -> Bool {
  require start <= from < log.events.size and start <= to < log.events.size
  claim result == fits(log, self, from, to)

  @leads_given(log, from, to, @spoiler(log, from))
}

// The same, for a caller that already knows the spoiler, and so takes no longer in a long log.
pub fn Step.leads_given(self, log: Log, from: Int, to: Int, spoiler: Int?) -> Bool {
  require start <= from < log.events.size and start <= to < log.events.size
  proved require spoiler == @spoiler(log, from)
  claim result == fits(log, self, from, to)

  if @is_absent {
    return to == from and @deadline(log, from) <= log.length and spoiler is none
  }

  if to <= from or log.events[to].kind != @kind { return false }
  if from == start { return true }

  // A step may forbid its own kind, to ask for the very next one, so `to` itself spoils nothing.
  log.events[to].at <= @deadline(log, from) and (spoiler else to) >= to
}

// Whether the log ends before the step's time is up. The first event of a sequence has no limit.
pub fn Step.outlasts(self, log: Log, from: Int) -> Bool {
  require start <= from < log.events.size

  has_limit = @is_absent or from != start
  has_limit and @deadline(log, from) > log.length
}

// The same, with nothing forbidden having come by then. That alone doesn't leave an attempt
// waiting, which also depends on the run's ending and the later steps: see `waits_at` in
// matching.stet.
pub fn Step.outlasts_unspoiled(self, log: Log, from: Int) -> Bool {
  require start <= from < log.events.size

  @outlasts(log, from) and @spoiler(log, from) is none
}
