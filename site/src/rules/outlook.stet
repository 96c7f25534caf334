// What could still become of an attempt that the end of its log interrupted.
import ./matching { Trail, tip }
import ./runs { Log, Run, start }
import ./steps { Step, fits }

// As `fits`, but an absence only has to be unbroken for as long as the log goes.
pub spec fn might_fit(log: Log, step: Step, from: Int, to: Int) -> Bool {
  if not step.is_absent { return fits(log, step, from, to) }
  to == from and log.has_place(from) and step.spoiler(log, from) is none
}

// Whether the step's event could be in the lost part of a log. A run that finished has no more.
pub spec fn may_be_lost(run: Run, step: Step, from: Int) -> Bool {
  run.ending == :cut_off
    and not step.is_absent
    and (from == start or step.outlasts_unspoiled(run.log, from))
}

// Whether the log leaves some way open through the steps from `index` on, counting from this place.
pub spec fn has_hope(run: Run, steps: [Step], index: Int, from: Int) -> Bool {
  decreases steps.size - index

  if not run.log.has_place(from) or index < 0 { return false }
  if index >= steps.size { return true }
  may_be_lost(run, steps[index], from) or any to in start..run.log.events.size {
    might_fit(run.log, steps[index], from, to) and has_hope(run, steps, index + 1, to)
  }
}

// Whether `longer` takes the trail on, if the absences that the log doesn't cover are let through.
pub spec fn might_extend(log: Log, steps: [Step], trail: [Int], longer: [Int]) -> Bool {
  trail.size <= longer.size <= steps.size and every i, place in longer {
    if i < trail.size {
      place == trail[i]
    } else {
      might_fit(log, steps[i], if i == 0 { start } else { longer[i - 1] }, place)
    }
  }
}

// The best way on from one place. `reach` is the step at which it fails, or the number of steps if
// it has hope, and `next` is the place that it goes to first.
data Way { reach: Int, next: Int? = none }

// What a log holds for each step of a sequence, counting from each place. A sensor that chatters
// makes for billions of ways through, so this is worked out once, from the last step back.
pub type Outlook { pub readonly spoilers: List<List<Int?>>, ways: List<List<Way>> }

pub spec fn Outlook.is_for(self, run: Run, steps: [Step]) -> Bool {
  @spoilers.size == steps.size
    and @ways.size == steps.size + 1
    and (every index, step in steps { are_spoilers(run.log, step, @spoilers[index]) })
    and every index, ways in @ways { are_sound_ways(run, steps, index, ways) }
}

pub spec fn are_spoilers(log: Log, step: Step, spoilers: [Int?]) -> Bool {
  spoilers.size == log.events.size + 1
    and every from in start..log.events.size { spoilers[from + 1] == step.spoiler(log, from) }
}

spec fn are_sound_ways(run: Run, steps: [Step], index: Int, ways: [Way]) -> Bool {
  ways.size == run.log.events.size + 1 and every from in start..run.log.events.size {
    is_sound_way(run, steps, index, from, ways[from + 1])
  }
}

// Whether the way reaches the end just when there's hope, and otherwise goes on to a place that
// might fit, if there's any.
spec fn is_sound_way(run: Run, steps: [Step], index: Int, from: Int, way: Way) -> Bool {
  way.reach <= steps.size
    and (way.reach == steps.size) == has_hope(run, steps, index, from)
    and (way.reach == steps.size or match way.next {
      some(to) => might_fit(run.log, steps[index], from, to)
      none => every to in start..run.log.events.size {
        not might_fit(run.log, steps[index], from, to)
      }
    })
}

// Each leader is one of the step's events from `first` on, and reaches further than the nearer
// ones. Any other such event has a leader that's as near, and reaches as far.
spec fn are_leaders(log: Log, step: Step, onward: [Way], first: Int, leaders: [Int]) -> Bool {
  (every later, to in leaders {
    first <= to < log.events.size
      and log.events[to].kind == step.kind
      and every earlier in 0..later { onward[leaders[earlier] + 1].reach > onward[to + 1].reach }
  })
    and every other in first..log.events.size {
      if log.events[other].kind == step.kind {
        any to in leaders {
          to <= other and onward[to + 1].reach >= onward[other + 1].reach
        }
      }
    }
}

pub fn Outlook.new(run: Run, steps: [Step]) -> Outlook {
  claim result.is_for(run, steps)

  spoilers = steps.map(step => step.spoilers(run.log))
  var ways = List.filled(steps.size + 1, List<Way>())
  ways[steps.size] = List.filled(run.log.events.size + 1, Way { reach: steps.size })
  for index in reverse 0..steps.size {
    ways[index] = if steps[index].is_absent {
      ways_past_absence(run, steps, index, spoilers[index], ways[index + 1])
    } else {
      ways_to_event(run, steps, index, spoilers[index], ways[index + 1])
    }
  }

  Outlook { spoilers, ways }
}

fn ways_past_absence(
  run: Run,
  steps: [Step],
  index: Size,
  spoilers: [Int?],
  onward: [Way],
) -> List<Way> {
  proved require index < steps.size and steps[index].is_absent
  proved require are_spoilers(run.log, steps[index], spoilers)
    and are_sound_ways(run, steps, index + 1, onward)
  claim are_sound_ways(run, steps, index, result)

  List.filled_by(run.log.events.size + 1, row => {
    if spoilers[row] is none {
      Way { reach: onward[row].reach, next: row - 1 }
    } else {
      Way { reach: index }
    }
  })
}

fn ways_to_event(
  run: Run,
  steps: [Step],
  index: Size,
  spoilers: [Int?],
  onward: [Way],
) -> List<Way> {
  proved require index < steps.size and not steps[index].is_absent
  proved require are_spoilers(run.log, steps[index], spoilers)
    and are_sound_ways(run, steps, index + 1, onward)
  claim are_sound_ways(run, steps, index, result)

  log = run.log
  step = steps[index]
  var ways = List.filled(log.events.size + 1, Way { reach: index })

  // The step's events that reach further than every nearer one, with the nearest last. There's at
  // most one for each step, and no other is worth trying.
  var leaders = List<Int>()
  for from in reverse start..log.events.size {
    invariant ways.size == log.events.size + 1
      and are_leaders(log, step, onward, max(from, 0), leaders)
    invariant every place in start..log.events.size {
      if place >= from {
        is_sound_way(run, steps, index, place, ways[place + 1])
      } else {
        ways[place + 1] == Way { reach: index }
      }
    }

    spoiler = spoilers[from + 1]
    if run.ending == :cut_off and (from == start or step.outlasts(log, from) and spoiler is none) {
      ways[from + 1] = Way { reach: steps.size }
    } else if leaders.first_where(to => step.leads_given(log, from, to, spoiler)) is some(to) {
      ways[from + 1] = Way { reach: onward[to + 1].reach, next: to }
    }

    prove is_sound_way(run, steps, index, from, ways[from + 1])
    if from != start and log.events[from].kind == step.kind {
      leaders.retain(to => onward[to + 1].reach > onward[from + 1].reach)
      leaders.push(from)
    }
  }

  ways
}

// Whether an attempt that has passed this many steps, and counts from this place, has no hope.
pub fn Outlook.is_hopeless(self, index: Size, from: Int) -> Bool {
  @ways[index][from + 1].reach < @spoilers.size
}

// If the attempt is bound to fail, returns the way of going on that gets furthest before it does.
// Of several, that's the one whose events are earliest.
pub fn dead_end(run: Run, steps: [Step], outlook: Outlook, trail: Trail) -> Trail? {
  require start <= tip(trail) < run.log.events.size and trail.size <= steps.size
  proved require outlook.is_for(run, steps)
  claim (result is none) == has_hope(run, steps, trail.size, tip(trail))
  claim if result is some(end) {
    might_extend(run.log, steps, trail, end) and is_stuck(run, steps, end)
  }

  if not outlook.is_hopeless(trail.size, tip(trail)) { return none }
  to = outlook.ways[trail.size][tip(trail) + 1].next else return trail
  dead_end(run, steps, outlook, copy trail + [to])
}

// Whether the trail's next step fails, whatever came after the log.
pub spec fn is_stuck(run: Run, steps: [Step], trail: [Int]) -> Bool {
  step = steps.get(trail.size) else return false
  run.log.has_place(tip(trail))
    and not may_be_lost(run, step, tip(trail))
    and every to in start..run.log.events.size { not might_fit(run.log, step, tip(trail), to) }
}
