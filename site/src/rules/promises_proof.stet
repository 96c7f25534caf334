// Why `has_hope`, which the search goes by, says what the promises about a log's ending do.
part of promises

// Any match in a log that the run might have had shows that there was hope at each of its steps.
proof fn a_match_had_hope(run: Run, longer: Log, steps: [Step], trail: [Int], index: Int) {
  require could_go_on(run, longer) and is_match(longer, steps, trail)
  require 0 <= index <= steps.size and run.log.has_place(tip(trail[..index]))
  claim has_hope(run, steps, index, tip(trail[..index]))
  decreases steps.size - index

  if index < steps.size {
    if run.log.has_place(trail[index]) { a_match_had_hope(run, longer, steps, trail, index + 1) }
  }
}

proof fn hope_leads_to_a_match(run: Run, quiet: Log, steps: [Step], trail: Trail) {
  require run.ending != :cut_off and is_gone_quiet(quiet, run.log)
  require follows(quiet, steps, trail) and has_hope(run, steps, trail.size, tip(trail))
  claim would_match(quiet, steps, trail)
  decreases steps.size - trail.size

  if trail.size < steps.size {
    prove every to in start..run.log.events.size {
      if is_hopeful_step(run, steps, trail, to) { would_match(quiet, steps, trail) }
    } by {
      hope_leads_to_a_match(run, quiet, steps, trail + [to])
    }
  }
}

spec fn is_hopeful_step(run: Run, steps: [Step], trail: [Int], to: Int) -> Bool {
  might_fit(run.log, steps[trail.size], tip(trail), to) and has_hope(run, steps, trail.size + 1, to)
}

// In a run that finished, a hopeful attempt goes on to match, or else to wait on an absence.
proof fn hope_is_not_ruled_out(run: Run, steps: [Step], trail: Trail) {
  require run.ending != :cut_off
  require follows(run.log, steps, trail) and has_hope(run, steps, trail.size, tip(trail))
  claim judge(run, steps).verdict != :ruled_out
  decreases steps.size - trail.size

  if trail.size < steps.size and not is_waiting(run, steps, trail) {
    prove every to in start..run.log.events.size {
      if is_hopeful_step(run, steps, trail, to) { judge(run, steps).verdict != :ruled_out }
    } by {
      prove fits(run.log, steps[trail.size], tip(trail), to)
      hope_is_not_ruled_out(run, steps, trail + [to])
    }
  }
}

proof fn hope_goes_back(run: Run, steps: [Step], trail: [Int]) {
  require follows(run.log, steps, trail) and has_hope(run, steps, trail.size, tip(trail))
  claim has_hope(run, steps, 0, start)

  if trail.size > 0 {
    earlier = trail[..trail.size - 1]
    hope_goes_back(run, steps, earlier)
  }
}

proof fn hope_decides(run: Run, steps: [Step]) {
  require run.ending != :cut_off
  claim (judge(run, steps).verdict != :ruled_out) == has_hope(run, steps, 0, start)

  if has_hope(run, steps, 0, start) { hope_is_not_ruled_out(run, steps, []) }
  if judge(run, steps).verdict != :ruled_out {
    hope_goes_back(run, steps, judge(run, steps).attempt.trail)
  }
}

// Whether the step at this index is an absence from the run's start, and the log breaks it.
spec fn is_broken_early(log: Log, steps: [Step], index: Int) -> Bool {
  (every i in 0..=index { steps[i].is_absent }) and steps[index].spoiler(log, start) is not none
}

proof fn no_hope_before(run: Run, steps: [Step], broken: Int, index: Int) {
  require 0 <= index <= broken < steps.size and is_broken_early(run.log, steps, broken)
  claim not has_hope(run, steps, index, start)
  decreases broken - index

  if index < broken { no_hope_before(run, steps, broken, index + 1) }
}

proof fn no_attempt_gets_past(run: Run, steps: [Step], broken: Int, trail: [Int]) {
  require 0 <= broken < steps.size and is_broken_early(run.log, steps, broken)
  require follows(run.log, steps, trail)
  claim trail.size <= broken and not is_waiting(run, steps, trail)

  begins_with_an_event(run.log, steps, trail[..min(trail.size, broken)])
  no_hope_before(run, steps, broken, min(trail.size, broken))
}

proof fn hope_at_an_absence(run: Run, steps: [Step], index: Int, from: Int) {
  require 0 <= index < steps.size and steps[index].is_absent
  claim has_hope(run, steps, index, from)
    == (might_fit(run.log, steps[index], from, from) and has_hope(run, steps, index + 1, from))
}

proof fn swapping_keeps_hope(
  run: Run,
  steps: [Step],
  swapped: [Step],
  first: Int,
  index: Int,
  from: Int,
) {
  require are_swapped(steps, swapped, first) and 0 <= index <= steps.size and index != first + 1
  claim has_hope(run, steps, index, from) == has_hope(run, swapped, index, from)
  decreases steps.size - index

  if index == first {
    swapping_keeps_hope(run, steps, swapped, first, index + 2, from)

    // In either order, there's hope if neither absence is broken and there's hope after them.
    hope_at_an_absence(run, steps, index, from)
    hope_at_an_absence(run, steps, index + 1, from)
    hope_at_an_absence(run, swapped, index, from)
    hope_at_an_absence(run, swapped, index + 1, from)
  } else if index < steps.size {
    prove every to in start..run.log.events.size {
      has_hope(run, steps, index + 1, to) == has_hope(run, swapped, index + 1, to)
    } by {
      swapping_keeps_hope(run, steps, swapped, first, index + 1, to)
    }
  }
}

// It's enough to show this one way round, since swapping them again puts them back.
proof fn swapping_loses_nothing(run: Run, steps: [Step], swapped: [Step], first: Int) {
  require are_swapped(steps, swapped, first)
  claim if judge(run, steps).verdict == :matched { judge(run, swapped).verdict == :matched }
  claim if breaks_early_absence(run.log, steps) { breaks_early_absence(run.log, swapped) }

  if judge(run, steps).verdict == :matched {
    prove is_match(run.log, swapped, judge(run, steps).attempt.trail)
  }

  prove every broken in 0..steps.size {
    if is_broken_early(run.log, steps, broken) { breaks_early_absence(run.log, swapped) }
  } by {
    moved = if broken == first { first + 1 } else if broken == first + 1 { first } else { broken }
    prove is_broken_early(run.log, swapped, moved)
  }
}
