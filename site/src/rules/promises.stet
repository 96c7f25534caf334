// What an engineer relies on, said without the definition of a step. If that definition had a
// mistake, the search would share it, but these would fail.
import ./matching { follows, is_match, is_unfinished }
import ./runs { Log, start }
import ./steps { Step }

// Whether `longer` is a log that this run might have had, if the recording had gone on.
spec fn continues(longer: Log, log: Log) -> Bool {
  log.length <= longer.length
    and log.events.size <= longer.events.size
    and every i, event in longer.events {
      if i < log.events.size { event == log.events[i] } else { event.at > log.length }
    }
}

// No event is used twice, and none is used out of order.
pub proof fn events_are_distinct(log: Log, steps: [Step], trail: [Int], first: Int, second: Int) {
  require is_match(log, steps, trail) and 0 <= first < second < steps.size
  require not steps[first].is_absent and not steps[second].is_absent
  claim 0 <= trail[first] < trail[second] < log.events.size
  claim log.events[trail[first]].kind == steps[first].kind
  claim log.events[trail[second]].kind == steps[second].kind
  claim log.events[trail[first]].at <= log.events[trail[second]].at

  never_goes_back(log, steps, trail, first, second - 1)
}

proof fn never_goes_back(log: Log, steps: [Step], trail: [Int], first: Int, second: Int) {
  require follows(log, steps, trail) and 0 <= first <= second < trail.size
  claim trail[first] <= trail[second]

  if first < second { never_goes_back(log, steps, trail, first, second - 1) }
}

// A match never rests on the log having ended. It would stand whatever had happened next.
pub proof fn a_match_is_final(log: Log, longer: Log, steps: [Step], trail: [Int]) {
  require continues(longer, log) and is_match(log, steps, trail)
  claim is_match(longer, steps, trail)
}

// Nor does ruling a run out. If no attempt was unfinished, then nothing that might have happened
// next could take an attempt any further. Only one that began after the end could do better.
pub proof fn a_miss_is_final(log: Log, longer: Log, steps: [Step], trail: [Int]) {
  require continues(longer, log) and follows(longer, steps, trail)
  require every attempt: List<Int> { not is_unfinished(log, steps, attempt) }
  require every i in 0..trail.size {
    if i == 0 or trail[i - 1] == start { trail[i] < log.events.size }
  }

  claim follows(log, steps, trail)

  if trail.size > 0 {
    earlier = trail[..trail.size - 1]
    a_miss_is_final(log, longer, steps, earlier)

    // The last step wasn't left waiting, so the shorter log has all that it looked at.
    prove not is_unfinished(log, steps, earlier)
  }
}
