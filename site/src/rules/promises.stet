// What an engineer relies on, said without the definition of a step. If that definition had a
// mistake, the search would share it, but these would fail.
import ./attempts { Attempt, goes_forward, is_borne_out }
import ./matching { Trail, begins_with_an_event, carries_on, follows, is_match, is_waiting, tip }
import ./narrowing { judge }
import ./outlook { has_hope, might_fit }
import ./pairing { can_be_twin }
import ./runs { Log, Run, start }
import ./steps { Step, breaks_early_absence, fits }

part promises_proof

// Whether `longer` is a log that this run might have had, if the recording had gone on.
spec fn continues(longer: Log, log: Log) -> Bool {
  log.length <= longer.length
    and log.events.size <= longer.events.size
    and every i, event in longer.events {
      if i < log.events.size { event == log.events[i] } else { event.at > log.length }
    }
}

// No event is used twice, and none is used out of order.
pub proof fn events_are_distinct(log: Log, steps: [Step], trail: [Int], first: Int, second: Int) {
  require is_match(log, steps, trail) and 0 <= first < second < steps.size
  require not steps[first].is_absent and not steps[second].is_absent
  claim 0 <= trail[first] < trail[second] < log.events.size
  claim log.events[trail[first]].kind == steps[first].kind
  claim log.events[trail[second]].kind == steps[second].kind
  claim log.events[trail[first]].at <= log.events[trail[second]].at

  never_goes_back(log, steps, trail, first, second - 1)
}

proof fn never_goes_back(log: Log, steps: [Step], trail: [Int], first: Int, second: Int) {
  require follows(log, steps, trail) and 0 <= first <= second < trail.size
  claim trail[first] <= trail[second]

  if first < second { never_goes_back(log, steps, trail, first, second - 1) }
}

// The same goes for an attempt that failed, so `Attempt.used` lists each of its events once.
pub proof fn attempts_go_forward(log: Log, steps: [Step], trail: [Int]) {
  require follows(log, steps, trail)
  claim goes_forward(trail)
}

// Each event of a match comes within its limit of the event before it, with nothing forbidden in
// between, however many absences stand between their steps.
pub proof fn limits_are_kept(log: Log, steps: [Step], trail: [Int], first: Int, second: Int) {
  require is_match(log, steps, trail) and are_neighbors(steps, first, second)
  require not steps[second].is_absent
  claim log.events[trail[second]].at - log.events[trail[first]].at <= 1000 * steps[second].seconds
  claim every place in trail[first] + 1..trail[second] {
    not steps[second].without.has(log.events[place].kind)
  }
}

// The log covers all of an absence's time, and doesn't have that event in it.
pub proof fn absences_are_seen(log: Log, steps: [Step], trail: [Int], first: Int, second: Int) {
  require is_match(log, steps, trail) and are_neighbors(steps, first, second)
  require steps[second].is_absent

  spec deadline = log.events[trail[first]].at + 1000 * steps[second].seconds
  claim deadline <= log.length
  claim every place, event in log.events {
    if place > trail[first] and event.at <= deadline { event.kind != steps[second].kind }
  }
}

// So it does for an absence that comes before the first event, which counts from the run's start.
pub proof fn early_absences_are_seen(log: Log, steps: [Step], trail: [Int], index: Int) {
  require is_match(log, steps, trail) and 0 <= index < steps.size
  require every i in 0..=index { steps[i].is_absent }
  claim 1000 * steps[index].seconds <= log.length
  claim every event in log.events {
    if event.at <= 1000 * steps[index].seconds { event.kind != steps[index].kind }
  }
}

// Whether `first` is the last step before `second` that asks for an event.
spec fn are_neighbors(steps: [Step], first: Int, second: Int) -> Bool {
  0 <= first < second < steps.size
    and not steps[first].is_absent
    and every i in first + 1..second { steps[i].is_absent }
}

// A match never rests on the log having ended. It would stand whatever had happened next.
pub proof fn a_match_is_final(log: Log, longer: Log, steps: [Step], trail: [Int]) {
  require continues(longer, log) and is_match(log, steps, trail)
  claim is_match(longer, steps, trail)
}

// A run whose log was cut off is never ruled out if the lost part could have made it a match.
pub proof fn a_lost_match_is_not_ruled_out(run: Run, longer: Log, steps: [Step], trail: [Int]) {
  require run.ending == :cut_off and continues(longer, run.log) and is_match(longer, steps, trail)
  claim judge(run, steps).verdict != :ruled_out
}

// It's too soon to tell whenever it has no match, unless it breaks an absence from the run's start.
pub proof fn a_cut_off_run_stays_open(run: Run, steps: [Step]) {
  require run.ending == :cut_off
  claim (judge(run, steps).verdict == :ruled_out) == breaks_early_absence(run.log, steps)

  prove every broken in 0..steps.size {
    if is_broken_early(run.log, steps, broken) { judge(run, steps).verdict == :ruled_out }
  } by {
    no_attempt_gets_past(run, steps, broken, judge(run, steps).attempt.trail)
  }
}

// Whether `quiet` is this log gone on for longer than any limit, with nothing more happening.
spec fn is_gone_quiet(quiet: Log, log: Log) -> Bool {
  quiet.events == log.events and quiet.length >= log.length + 30_000
}

// Whether some match in this log begins as the attempt does.
spec fn would_match(log: Log, steps: [Step], attempt: [Int]) -> Bool {
  any trail: Trail {
    is_match(log, steps, trail) and carries_on(log, steps, attempt, trail)
  }
}

// A run that finished is ruled out exactly when it wouldn't match even then.
pub proof fn a_finished_run_has_no_more_events(run: Run, quiet: Log, steps: [Step]) {
  require run.ending != :cut_off and is_gone_quiet(quiet, run.log)
  claim (judge(run, steps).verdict == :ruled_out) == not would_match(quiet, steps, [])

  hope_decides(run, steps)
  if has_hope(run, steps, 0, start) { hope_leads_to_a_match(run, quiet, steps, []) }
  prove every trail: Trail {
    if is_match(quiet, steps, trail) { has_hope(run, steps, 0, start) }
  } by {
    a_match_had_hope(run, quiet, steps, trail, 0)
  }
}

// If it's too soon to tell, the attempt that's shown is one that would then have matched.
pub proof fn a_finished_run_waits_to_match(run: Run, quiet: Log, steps: [Step]) {
  require run.ending != :cut_off and is_gone_quiet(quiet, run.log)
  require judge(run, steps).verdict == :undecided
  claim would_match(quiet, steps, judge(run, steps).attempt.trail)

  hope_leads_to_a_match(run, quiet, steps, judge(run, steps).attempt.trail)
}

// Whether the run might have had this longer log. Only one that was cut off can gain events.
spec fn could_go_on(run: Run, longer: Log) -> Bool {
  continues(longer, run.log) and (run.ending == :cut_off or longer.events == run.log.events)
}

// An attempt that's given a later failure couldn't have matched, however its log had gone on.
pub proof fn a_later_failure_is_certain(run: Run, longer: Log, steps: [Step], attempt: Attempt) {
  require could_go_on(run, longer)
  require is_borne_out(run, steps, attempt) and attempt.later is not none
  claim not would_match(longer, steps, attempt.trail)

  prove every trail: Trail {
    not (is_match(longer, steps, trail) and carries_on(longer, steps, attempt.trail, trail))
  } by {
    if is_match(longer, steps, trail) and carries_on(longer, steps, attempt.trail, trail) {
      a_match_had_hope(run, longer, steps, trail, attempt.trail.size)
    }
  }
}

// Which of two neighboring absences comes first makes no difference to any verdict.
pub proof fn absences_can_swap(run: Run, steps: [Step], swapped: [Step], first: Int) {
  require are_swapped(steps, swapped, first)
  claim judge(run, steps).verdict == judge(run, swapped).verdict

  swapping_loses_nothing(run, steps, swapped, first)
  swapping_loses_nothing(run, swapped, steps, first)

  // Both verdicts come down to something that the order doesn't change.
  if run.ending == :cut_off {
    a_cut_off_run_stays_open(run, steps)
    a_cut_off_run_stays_open(run, swapped)
  } else {
    hope_decides(run, steps)
    hope_decides(run, swapped)
    swapping_keeps_hope(run, steps, swapped, first, 0, start)
  }
}

spec fn are_swapped(steps: [Step], swapped: [Step], first: Int) -> Bool {
  0 <= first < steps.size - 1
    and steps[first].is_absent
    and steps[first + 1].is_absent
    and swapped.size == steps.size
    and every i, step in swapped {
      step == steps[if i == first { first + 1 } else if i == first + 1 { first } else { i }]
    }
}

// A waiting attempt still has time left, and would have gone a step further if its event had come
// next, or for an absence, if nothing had. In a cut-off run, a later step may still be bound to
// fail.
pub proof fn a_waiting_attempt_is_open(run: Run, longer: Log, steps: [Step], trail: [Int]) {
  require is_waiting(run, steps, trail) and continues(longer, run.log)

  spec log = run.log
  spec step = steps[trail.size]
  spec deadline = log.time_at(tip(trail)) + 1000 * step.seconds
  spec next = log.events.size
  claim log.length < deadline
  claim step.is_absent or tip(trail) != start
  claim if step.is_absent and longer.events.size == next and deadline <= longer.length {
    follows(longer, steps, trail + [tip(trail)])
  }

  claim if not step.is_absent and longer.events.get(next) is some(event) {
    if event.kind == step.kind and event.at <= deadline { follows(longer, steps, trail + [next]) }
  }
}

// Whether the run began as the sequence does, provably didn't go on that way, and ended well.
spec fn is_fair_twin(run: Run, steps: [Step]) -> Bool {
  run.ending == :delivered
    and (any trail: List<Int> {
      follows(run.log, steps, trail) and any i in 0..trail.size { not steps[i].is_absent }
    })
    and every trail: List<Int> {
      not is_match(run.log, steps, trail) and not is_waiting(run, steps, trail)
    }
}

// The claims of `pair_up` rest on `can_be_twin`, so this says from the log alone what that admits.
pub proof fn twins_are_fair(run: Run, steps: [Step]) {
  claim can_be_twin(judge(run, steps)) == is_fair_twin(run, steps)

  begins_with_an_event(run.log, steps, judge(run, steps).attempt.trail)
}

// So nobody is asked to compare a stall after a turn with a run that never turned.
pub proof fn a_twin_has_the_first_event(run: Run, steps: [Step], first: Int) {
  require is_fair_twin(run, steps) and 0 <= first < steps.size and not steps[first].is_absent
  require every i in 0..first { steps[i].is_absent }
  claim any event in run.log.events { event.kind == steps[first].kind }
}
