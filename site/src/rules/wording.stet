// The page's sentences about steps and times.
import ./runs { Kind }
import ./steps { Step }

// The kind's name as it's written in the middle of a sentence.
pub fn noun(kind: Kind) -> Text { kind.label.lower_ascii() }

pub fn either(kinds: [Kind]) -> Text { kinds.map(kind => noun(kind)).join(" or ") }

// Names what the step at this index counts its time from.
pub fn origin(steps: [Step], index: Size) -> Text {
  earlier = steps[..index].last_where(step => not step.is_absent) else return "the run's start"
  "the {noun(earlier.kind)}"
}

// Whether the step at this index is the sequence's first event, which has no time limit.
pub fn is_opening(steps: [Step], index: Size) -> Bool {
  steps.find_where(step => not step.is_absent) == index
}

// Says a whole sequence in one sentence.
pub fn sentence(steps: [Step]) -> Text {
  var clauses = List<Text>()
  for index in 0..steps.size { clauses.push(clause(steps, index)) }
  text = clauses.join(", then ")
  if text.is_empty() { "" } else { "{text[..1].upper_ascii()}{text[1..]}." }
}

fn clause(steps: [Step], index: Size) -> Text {
  step = steps[index]
  name = noun(step.kind)
  if is_opening(steps, index) { return name }

  // The origin goes without saying when it's the step just before.
  is_plain = index > 0 and not steps[index - 1].is_absent
  if step.is_absent {
    after = if is_plain { "" } else { " after {origin(steps, index)}" }
    return "no {name} for {step.seconds} s{after}"
  }

  of = if is_plain { "" } else { " of {origin(steps, index)}" }
  between = if step.without.is_empty() { "" } else { " with no {either(step.without)} in between" }
  "{name} within {step.seconds} s{of}{between}"
}
