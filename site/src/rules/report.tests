import ./attempts { each_attempt }
import ./clues { clues }
import ./narrowing { judge }
import ./pairing { pair_up }
import ./route { Route }
import ./runs { Kind }
import ./steps { Seconds }
import ./timeline
import ./times
import ./trials { made_up_runs }

// These kinds come close together in the trials, so sequences of them get some way.
type Common = turn | slip | obstacle | stop | restart

data DrawnStep { kind: Common, is_absent: Bool, seconds: Seconds, without: Common? }

fn kind_of(common: Common) -> Kind { Kind.from_name(common.name) else panic("they share names") }

const some_runs = made_up_runs()[..25].map(run => run)

test "whatever the sequence, all that's shown of a run agrees with its verdict" (
  drawn: List<DrawnStep>,
) {
  steps = drawn[..min(drawn.size, 6)].map(it => Step {
    kind: kind_of(it.kind),
    is_absent: it.is_absent,
    seconds: it.seconds,
    without: if it.without is some(kind) { [kind_of(kind)] } else { [] },
  })

  outcomes = some_runs.map(run => judge(run, steps))
  for clue in clues(outcomes, pair_up(outcomes), steps) { expect clue.in_twins <= clue.pairs }
  for outcome in outcomes {
    log = outcome.run.log
    why = line_for(outcome, steps).why
    expect (why == "Passed every step") == (outcome.verdict == :matched)
    is_cut_off = why.ends_with("the log was cut off at {times.seconds(log.length)}")
    says_cut_off = why.starts_with("Log ends") or is_cut_off
    expect (says_cut_off or why.ends_with("are up")) == (outcome.verdict == :undecided)
    expect if outcome.run.ending == :cut_off {
      not why.contains("finished")
    } else {
      not says_cut_off
    }

    fates = each_attempt(outcome.run, steps).map(attempt => attempt.fate)
    expect fates.has(:completed) == (outcome.verdict == :matched)
    if outcome.verdict != :matched {
      expect fates.has(:waiting) == (outcome.verdict == :undecided and not is_cut_off)
    }

    // No lane draws an absence beyond the end of its log.
    end = log.length - outcome.attempt.zero(log)
    for span in timeline.spans(log, steps, outcome.attempt) {
      expect (span.to > end) == (span.observed == :unknown)
      expect span.observed != :unknown or outcome.verdict == :undecided
    }
  }

  window = timeline.window_for_every_attempt(outcomes[..1], steps)
  log = outcomes[0].run.log
  expect Route(log, outcomes[0].attempt.zero(log), window).pose_at(0.0).x == 0.0
}
