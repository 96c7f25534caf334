// How a sequence and the facets narrow the runs, and the counts that the page shows for that.
import ./attempts { Attempt, conclude, is_borne_out }
import ./matching {
  Trail, Verdict, follows, is_first_there, is_last_waiting, is_match, is_waiting, may_begin_unseen,
  search,
}
import ./outlook { Outlook }
import ./runs { Run }
import ./steps { Step }

// What the search found in a run. `depth` is how many steps it survived, and `attempt` is the one
// that best explains the verdict.
pub data Outcome { run: Run, verdict: Verdict, depth: Size, attempt: Attempt }

pub fn judge(run: Run, steps: [Step]) -> Outcome {
  claim result.run == run
  claim (result.verdict == :matched) == any trail: Trail { is_match(run.log, steps, trail) }
  claim if result.verdict == :matched { is_match(run.log, steps, result.attempt.trail) }
  spec is_any_waiting = any trail: Trail { is_waiting(run, steps, trail) }
  claim (result.verdict == :undecided)
    == (result.verdict != :matched and (is_any_waiting or may_begin_unseen(run, steps)))

  claim follows(run.log, steps, result.attempt.trail)
  claim any trail: Trail {
    follows(run.log, steps, trail) and trail.size == result.depth
  }

  claim every trail: Trail {
    if follows(run.log, steps, trail) { trail.size <= result.depth }
  }

  // Which attempt is shown, when a run has several.
  claim if result.verdict == :undecided and is_any_waiting {
    is_last_waiting(run, steps, [], result.attempt.trail)
  } else {
    result.attempt.trail.size == result.depth
      and is_first_there(run.log, steps, [], result.attempt.trail)
  }

  // The reason that's given is true, and agrees with the verdict.
  claim is_borne_out(run, steps, result.attempt)
  claim (result.attempt.fate == :completed) == (result.verdict == :matched)
  claim (result.attempt.fate == :waiting) == (result.verdict == :undecided and is_any_waiting)

  outlook = Outlook(run, steps)
  finding = search(run, steps, outlook)
  attempt = conclude(run, steps, outlook, finding.evidence(steps))
  Outcome { run, verdict: finding.verdict(run, steps), depth: finding.furthest.size, attempt }
}

// What became of the runs that reached one step.
pub data Tally { reached: Size, survived: Size, ruled_out: Size, undecided: Size }

// Counts the runs at the step with this index. A run that falls is counted once, at the step where
// its furthest attempt ended.
pub fn tally(outcomes: [Outcome], index: Size) -> Tally {
  claim result.reached == outcomes.count(it => it.depth >= index)
  claim result.survived == outcomes.count(it => it.depth > index)
  claim result.undecided == outcomes.count(it => it.depth == index and it.verdict == :undecided)
  claim result.reached == result.survived + result.ruled_out + result.undecided

  var (survived, ruled_out, undecided) = (0, 0, 0)
  for outcome in outcomes {
    if outcome.depth > index {
      survived += 1
    } else if outcome.depth == index {
      if outcome.verdict == :undecided { undecided += 1 } else { ruled_out += 1 }
    }
  }

  Tally { reached: survived + ruled_out + undecided, survived, ruled_out, undecided }
}

// The runs with this verdict that fell at this step, or at any, with the furthest first.
pub fn listed(outcomes: [Outcome], verdict: Verdict, step: Size?) -> List<Outcome> {
  claim is_permutation(
    result,
    outcomes.filter(it => it.verdict == verdict and it.depth == (step else it.depth)),
  )
  claim every i in 1..result.size { result[i - 1].depth >= result[i].depth }

  outcomes
    .filter(it => it.verdict == verdict and (step is none or step == it.depth))
    .sorted_by(it => -it.depth)
}

// Pressing a step's losses lists as many runs as the number that was pressed. No match falls.
pub proof fn losses_are_listed(outcomes: [Outcome], index: Size) {
  require every it in outcomes {
    if it.verdict == :matched { it.depth > index }
  }

  claim listed(outcomes, :ruled_out, index).size == tally(outcomes, index).ruled_out
  claim listed(outcomes, :undecided, index).size == tally(outcomes, index).undecided
}

// The floors and loads that are ticked. A facet with nothing ticked lets every run through.
pub data Facets { floors: List<Text> = [], loads: List<Text> = [] }

spec fn is_left_out<T: Exact>(ticked: [T], value: T) -> Bool {
  ticked.size > 0 and every tick in ticked { tick != value }
}

pub fn Facets.narrow(self, outcomes: [Outcome]) -> List<Outcome> {
  claim result == outcomes.filter(
    it => not is_left_out(@floors, it.run.floor) and not is_left_out(@loads, it.run.load)
  )

  outcomes.filter(it => @admits(it.run))
}

pub fn Facets.admits(self, run: Run) -> Bool {
  claim result == not (is_left_out(@floors, run.floor) or is_left_out(@loads, run.load))

  (@floors.is_empty() or @floors.has(run.floor)) and (@loads.is_empty() or @loads.has(run.load))
}

pub data Share { matches: Size, runs: Size }

// How the runs on one floor fared. The other facet applies but this one doesn't, so that a floor
// shows what ticking it would bring in.
pub fn Facets.floor_share(self, outcomes: [Outcome], floor: Text) -> Share {
  claim result.runs
    == outcomes.count(it => it.run.floor == floor and not is_left_out(@loads, it.run.load))
  claim result.matches == outcomes.count(
    it => it.verdict == :matched and it.run.floor == floor and not is_left_out(@loads, it.run.load)
  )

  Facets { floors: [floor], loads: @loads }.share(outcomes)
}

pub fn Facets.load_share(self, outcomes: [Outcome], load: Text) -> Share {
  claim result.runs
    == outcomes.count(it => it.run.load == load and not is_left_out(@floors, it.run.floor))
  claim result.matches == outcomes.count(
    it => it.verdict == :matched and it.run.load == load and not is_left_out(@floors, it.run.floor)
  )

  Facets { floors: @floors, loads: [load] }.share(outcomes)
}

fn Facets.share(self, outcomes: [Outcome]) -> Share {
  Share {
    matches: outcomes.count(it => @admits(it.run) and it.verdict == :matched),
    runs: outcomes.count(it => @admits(it.run)),
  }
}
