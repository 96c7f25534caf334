// Why the search may keep just one trail for each place, and still miss no match.
part of matching

spec fn has_tip(trails: [Trail], place: Int) -> Bool {
  any trail in trails { tip(trail) == place }
}

spec fn can_reach(log: Log, step: Step, trails: [Trail], to: Int) -> Bool {
  any trail in trails { fits(log, step, tip(trail), to) }
}

spec fn grows_from(log: Log, step: Step, trails: [Trail], grown: Trail) -> Bool {
  any trail in trails {
    grown == trail + [tip(grown)] and fits(log, step, tip(trail), tip(grown))
  }
}

// Each kept trail passes `done` steps, and any trail that does so ends where a kept one ends.
spec fn stands_for_all(log: Log, steps: [Step], seed: [Int], done: Int, kept: [Trail]) -> Bool {
  (every trail in kept {
    trail.size == done and carries_on(log, steps, seed, trail) and log.has_place(tip(trail))
  })
    and every trail: Trail {
      if trail.size == done and carries_on(log, steps, seed, trail) { has_tip(kept, tip(trail)) }
    }
}

proof fn shortens(log: Log, steps: [Step], seed: [Int], trail: [Int], size: Int) {
  require carries_on(log, steps, seed, trail) and seed.size <= size <= trail.size
  claim carries_on(log, steps, seed, trail[..size])
  claim if size < trail.size { fits(log, steps[size], tip(trail[..size]), trail[size]) }
}

proof fn advancing_loses_none(
  log: Log,
  steps: [Step],
  seed: [Int],
  done: Int,
  kept: [Trail],
  longer: [Trail],
) {
  require seed.size <= done < steps.size and stands_for_all(log, steps, seed, done, kept)
  require every grown in longer { grows_from(log, steps[done], kept, grown) }
  require every to in start..log.events.size {
    if can_reach(log, steps[done], kept, to) { has_tip(longer, to) }
  }

  claim stands_for_all(log, steps, seed, done + 1, longer)

  prove every trail: Trail {
    if trail.size == done + 1 and carries_on(log, steps, seed, trail) {
      has_tip(longer, tip(trail))
    }
  } by {
    shortens(log, steps, seed, trail, done)
  }
}

proof fn none_goes_further(log: Log, steps: [Step], seed: [Int], done: Int, kept: [Trail]) {
  require done >= seed.size and kept.is_empty() and stands_for_all(log, steps, seed, done, kept)
  claim every trail: Trail {
    if carries_on(log, steps, seed, trail) { trail.size < done }
  }

  prove every trail: Trail {
    if trail.size >= done { not carries_on(log, steps, seed, trail) }
  } by {
    if carries_on(log, steps, seed, trail) { shortens(log, steps, seed, trail, done) }
  }
}
