// The page's sentences about steps, verdicts and attempts.
import ./attempts { Attempt }
import ./matching { Verdict, tip }
import ./narrowing { Outcome }
import ./runs { Kind, Run }
import ./steps { Step, is_opening }
import ./times

// The kind's name as it's written in the middle of a sentence.
pub fn noun(kind: Kind) -> Text { kind.label.lower_ascii() }

pub fn either(kinds: [Kind]) -> Text { kinds.map(kind => noun(kind)).join(" or ") }

// Names what the step at this index counts its time from.
pub fn origin(steps: [Step], index: Size) -> Text {
  earlier = steps[..index].last_where(step => not step.is_absent) else return "the run's start"
  "the {noun(earlier.kind)}"
}

// The word that a step is headed with. The one after an absence needn't wait for that to end.
pub fn heading(steps: [Step], index: Size) -> Str {
  if index == 0 { "First" } else if steps[index - 1].is_absent { "And" } else { "Then" }
}

// Says a whole sequence in one sentence.
pub fn sentence(steps: [Step]) -> Text {
  var text = ""
  for index in 0..steps.size {
    if index > 0 { text.add(", {heading(steps, index).lower_ascii()} ") }
    text.add(clause(steps, index))
  }

  if text.is_empty() { "" } else { "{text[..1].upper_ascii()}{text[1..]}." }
}

fn clause(steps: [Step], index: Size) -> Text {
  step = steps[index]
  name = noun(step.kind)
  if is_opening(steps, index) { return name }

  // The origin goes without saying when it's the step just before.
  is_plain = index > 0 and not steps[index - 1].is_absent
  if step.is_absent {
    after = if is_plain { "" } else { " after {origin(steps, index)}" }
    return "no {name} for {step.seconds} s{after}"
  }

  of = if is_plain { "" } else { " of {origin(steps, index)}" }
  between = if step.without.is_empty() { "" } else { " with no {either(step.without)} in between" }
  "{name} within {step.seconds} s{of}{between}"
}

// Says why no run can be a twin, for a search in which none can.
pub fn why_no_twins(steps: [Step]) -> Str {
  if steps.all(step => step.is_absent) {
    "A sequence with only absences gives no twins, since a twin has to share its first event."
  } else if is_opening(steps, steps.size - 1) {
    "There are no twins to compare: every run that begins this way matches."
  } else {
    "There are no twins to compare: no ruled-out run began alike and ended well."
  }
}

pub table verdict_name(verdict: Verdict) -> Str {
  :matched   => "Matched"
  :undecided => "Too soon to tell"
  :ruled_out => "Ruled out"
}

// Says how one of a run's attempts ended, or how it's bound to.
pub fn reason(outcome: Outcome, steps: [Step], attempt: Attempt) -> Text {
  run = outcome.run
  words = fate_words(run, steps, attempt.played_out())
  if attempt.fate == :waiting {
    if attempt.later is none { return words }
    return "{fate_words(run, steps, attempt)}, but a later step fails: {words.lower_ascii()}"
  }

  // With no attempt waiting, only the lost part of its log makes a run too soon to tell.
  is_lost = outcome.verdict == :undecided and attempt == outcome.attempt
  if is_lost and attempt.fate != :never_began { "{words}, and {cut_off(run)}" } else { words }
}

fn cut_off(run: Run) -> Text { "the log was cut off at {times.seconds(run.log.length)}" }

fn fate_words(run: Run, steps: [Step], attempt: Attempt) -> Text {
  index = attempt.trail.size
  step = steps.get(index) else return "Passed every step"
  since = run.log.time_at(tip(attempt.trail))
  from = origin(steps, index)
  rest = times.gap(run.log.length - since, step.seconds)
  is_cut_off = run.ending == :cut_off
  match attempt.fate {
    :completed => "Passed every step"
    :never_began if is_cut_off => "No {noun(step.kind)} before {cut_off(run)}"
    :never_began => "No {noun(step.kind)} in the log"
    :missed => "No {noun(step.kind)} within {step.seconds} s of {from}"
    :finished_first => "Run finished {rest} after {from} with no {noun(step.kind)}"
    :spoiled(place) => {
      event = run.log.events[place]
      "{event.kind.label} {times.gap(event.at - since, step.seconds)} after {from}"
    }
    :waiting | :uncovered => if is_cut_off {
      "Log ends {rest} into the {step.seconds} s after {from}"
    } else {
      "Run finished {rest} after {from}, so its log ends before the {step.seconds} s are up"
    }
  }
}

// Tells an attempt in words, for those who can't see its lane.
pub fn story(outcome: Outcome, steps: [Step], attempt: Attempt) -> Text {
  log = outcome.run.log
  events = attempt.played_out().used().map(place => {
    "{log.events[place].kind.label} at {times.clock(log.events[place].at)}. "
  })

  "{events.join("")}{reason(outcome, steps, attempt)}."
}
