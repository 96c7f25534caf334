// What could still become of an attempt that the end of its log interrupted.
import ./matching { Trail, tip }
import ./runs { Log, Run, start }
import ./steps { Step, fits }

// As `fits`, but an absence only has to be unbroken for as long as the log goes.
pub spec fn might_fit(log: Log, step: Step, from: Int, to: Int) -> Bool {
  if not step.is_absent { return fits(log, step, from, to) }
  to == from and log.has_place(from) and step.spoiler(log, from) is none
}

// Whether the step's event could be in the lost part of a log. A run that finished has no more.
pub fn may_be_lost(run: Run, step: Step, from: Int) -> Bool {
  require start <= from < run.log.events.size

  run.ending == :cut_off
    and not step.is_absent
    and (from == start or step.is_cut_short(run.log, from))
}

// Whether the log leaves some way open through the steps from `index` on, counting from this place.
pub spec fn has_hope(run: Run, steps: [Step], index: Int, from: Int) -> Bool {
  decreases steps.size - index

  if not run.log.has_place(from) or index < 0 { return false }
  if index >= steps.size { return true }
  may_be_lost(run, steps[index], from) or any to in start..run.log.events.size {
    might_fit(run.log, steps[index], from, to) and has_hope(run, steps, index + 1, to)
  }
}

// Whether `longer` takes the trail on, if the absences that the log doesn't cover are let through.
pub spec fn might_extend(log: Log, steps: [Step], trail: [Int], longer: [Int]) -> Bool {
  trail.size <= longer.size <= steps.size and every i, place in longer {
    if i < trail.size {
      place == trail[i]
    } else {
      might_fit(log, steps[i], if i == 0 { start } else { longer[i - 1] }, place)
    }
  }
}

// If the attempt is bound to fail, returns the way of going on that gets furthest before it does.
pub fn dead_end(run: Run, steps: [Step], trail: Trail) -> Trail? {
  require start <= tip(trail) < run.log.events.size
  claim (result is none) == has_hope(run, steps, trail.size, tip(trail))
  claim if result is some(end) {
    might_extend(run.log, steps, trail, end) and is_stuck(run, steps, end)
  }

  step = try steps.get(trail.size)
  from = tip(trail)
  if step.is_absent {
    if step.spoiler(run.log, from) is not none { return trail }
    return dead_end(run, steps, copy trail + [from])
  }

  if may_be_lost(run, step, from) { return none }
  var furthest = trail
  for to in from + 1..run.log.events.size {
    invariant if furthest.size > trail.size {
      is_stuck(run, steps, furthest)
    } else {
      every earlier in start..to { not fits(run.log, step, from, earlier) }
    }

    if not step.leads(run.log, from, to) { continue }
    end = try dead_end(run, steps, copy trail + [to])
    if end.size > furthest.size { furthest = end }
  }

  furthest
}

// Whether the trail's next step fails, whatever came after the log.
pub spec fn is_stuck(run: Run, steps: [Step], trail: [Int]) -> Bool {
  step = steps.get(trail.size) else return false
  run.log.has_place(tip(trail))
    and not may_be_lost(run, step, tip(trail))
    and every to in start..run.log.events.size { not might_fit(run.log, step, tip(trail), to) }
}
