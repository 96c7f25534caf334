// Why the search may keep just one trail for each place, and still miss no match, and why
// the one that it keeps is the one to show.
part of matching

spec fn has_tip(trails: [Trail], place: Int) -> Bool {
  any trail in trails { tip(trail) == place }
}

spec fn can_reach(log: Log, step: Step, trails: [Trail], to: Int) -> Bool {
  any trail in trails { fits(log, step, tip(trail), to) }
}

spec fn grows_from(log: Log, step: Step, trails: [Trail], grown: Trail) -> Bool {
  any trail in trails {
    grown == trail + [tip(grown)] and fits(log, step, tip(trail), tip(grown))
  }
}

// Each kept trail passes `done` steps, and any trail that does so ends where a kept one ends.
spec fn stands_for_all(log: Log, steps: [Step], seed: [Int], done: Int, kept: [Trail]) -> Bool {
  (every trail in kept {
    trail.size == done and carries_on(log, steps, seed, trail) and log.has_place(tip(trail))
  })
    and every trail: Trail {
      if trail.size == done and carries_on(log, steps, seed, trail) { has_tip(kept, tip(trail)) }
    }
}

proof fn shortens(log: Log, steps: [Step], seed: [Int], trail: [Int], size: Int) {
  require carries_on(log, steps, seed, trail) and seed.size <= size <= trail.size
  claim carries_on(log, steps, seed, trail[..size])
  claim if size < trail.size { fits(log, steps[size], tip(trail[..size]), trail[size]) }
}

proof fn advancing_loses_none(
  log: Log,
  steps: [Step],
  seed: [Int],
  done: Int,
  kept: [Trail],
  longer: [Trail],
) {
  require seed.size <= done < steps.size and stands_for_all(log, steps, seed, done, kept)
  require every grown in longer { grows_from(log, steps[done], kept, grown) }
  require every to in start..log.events.size {
    if can_reach(log, steps[done], kept, to) { has_tip(longer, to) }
  }

  claim stands_for_all(log, steps, seed, done + 1, longer)

  prove every trail: Trail {
    if trail.size == done + 1 and carries_on(log, steps, seed, trail) {
      has_tip(longer, tip(trail))
    }
  } by {
    shortens(log, steps, seed, trail, done)
  }
}

proof fn none_goes_further(log: Log, steps: [Step], seed: [Int], done: Int, kept: [Trail]) {
  require done >= seed.size and kept.is_empty() and stands_for_all(log, steps, seed, done, kept)
  claim every trail: Trail {
    if carries_on(log, steps, seed, trail) { trail.size < done }
  }

  prove every trail: Trail {
    if trail.size >= done { not carries_on(log, steps, seed, trail) }
  } by {
    if carries_on(log, steps, seed, trail) { shortens(log, steps, seed, trail, done) }
  }
}

spec fn is_by_tip(trails: [Trail]) -> Bool {
  every later, trail in trails {
    every earlier in 0..later { tip(trails[earlier]) < tip(trail) }
  }
}

spec fn grows_from_nearest(log: Log, step: Step, trails: [Trail], grown: Trail) -> Bool {
  grown.size > 0 and every trail in trails {
    if fits(log, step, tip(trail), tip(grown)) { tip(trail) <= tip(grown[..grown.size - 1]) }
  }
}

// Any trail that ends no later than a kept one is no later than it at every step.
spec fn are_latest(log: Log, steps: [Step], seed: [Int], kept: [Trail]) -> Bool {
  every trail in kept {
    every other: Trail {
      if carries_on(log, steps, seed, other) and other.size == trail.size {
        if tip(other) <= tip(trail) { is_no_later(other, trail) }
      }
    }
  }
}

// `found` is the one to show of the waiting attempts that passed fewer than `done` steps.
spec fn stands_for_waiting(run: Run, steps: [Step], seed: [Int], done: Int, found: Trail?) -> Bool {
  (if found is some(trail) { trail.size < done and is_waiting(run, steps, trail) })
    and every other: Trail {
      if other.size < done
          and carries_on(run.log, steps, seed, other)
          and is_waiting(run, steps, other) {
        found is some(trail) and (other.size < trail.size or is_no_later(other, trail))
      }
    }
}

// A trail leaves the start at its first step that asks for an event.
pub proof fn begins_with_an_event(log: Log, steps: [Step], trail: [Int]) {
  require follows(log, steps, trail)
  claim (tip(trail) == start) == every i in 0..trail.size { steps[i].is_absent }

  if trail.size > 0 { begins_with_an_event(log, steps, trail[..trail.size - 1]) }
}

proof fn advancing_keeps_latest(
  log: Log,
  steps: [Step],
  seed: [Int],
  done: Int,
  kept: [Trail],
  longer: [Trail],
) {
  require seed.size <= done < steps.size and stands_for_all(log, steps, seed, done, kept)
  require are_latest(log, steps, seed, kept)
  require every grown in longer {
    grows_from(log, steps[done], kept, grown) and grows_from_nearest(log, steps[done], kept, grown)
  }

  claim are_latest(log, steps, seed, longer)

  prove every grown in longer {
    every other: Trail {
      if carries_on(log, steps, seed, other)
          and other.size == done + 1
          and tip(other) <= tip(grown) {
        is_no_later(other, grown)
      }
    }
  } by {
    never_crosses(log, steps, seed, done, kept, grown, other)
  }
}

// If the other trail's last step began later than the kept one's and ended no later, it would lie
// inside it. It would then have been a nearer place to grow from.
proof fn never_crosses(
  log: Log,
  steps: [Step],
  seed: [Int],
  done: Int,
  kept: [Trail],
  grown: Trail,
  other: Trail,
) {
  require seed.size <= done < steps.size and stands_for_all(log, steps, seed, done, kept)
  require are_latest(log, steps, seed, kept)
  require grows_from(log, steps[done], kept, grown)
  require grows_from_nearest(log, steps[done], kept, grown)
  require carries_on(log, steps, seed, other) and other.size == done + 1
  require tip(other) <= tip(grown)
  claim is_no_later(other, grown)

  shortens(log, steps, seed, other, done)
  begins_with_an_event(log, steps, grown[..done])
  prove has_tip(kept, tip(other[..done]))

  // So its last step began no later, and the earlier steps follow from what's known of `kept`.
  prove tip(other[..done]) <= tip(grown[..done])
}
