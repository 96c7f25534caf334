import ./log_rows { read_time }
import ./narrowing { judge }
import ./samples { event, no, run_of, turn_slip_stop }
import ./steps { Seconds }

test "a sequence reads as a sentence" {
  expect sentence(turn_slip_stop())
    == "Tight turn, then wheel slip within 3 s, "
      + "then stop within 5 s with no obstacle seen in between."
  expect sentence([]) == ""
}

test "a step that forbids two events is spoiled by either, and says so" {
  expect sentence([event(:turn), event(:stop, without: [:ramp, :obstacle])])
    == "Tight turn, then stop within 5 s with no ramp or obstacle seen in between."
}

test "a step after an absence is joined with \"and\", and says what it counts from" {
  expect sentence([event(:stop), no(:restart, 10), event(:help, within: 20)])
    == "Stop, then no restart for 10 s, and call for help within 20 s of the stop."
  expect sentence([no(:turn, 8), event(:ramp, without: [:stop])])
    == "No tight turn for 8 s after the run's start, and ramp."
  expect sentence([event(:stop), no(:help, 9), no(:restart, 8), event(:turn), event(:slip)])
    == "Stop, then no call for help for 9 s, and no restart for 8 s after the stop, "
      + "and tight turn within 5 s of the stop, then wheel slip within 5 s."
}

fn reason_for(log: Str, steps: [Step]) -> Text {
  outcome = judge(run_of(1, log), steps)
  reason(outcome, steps, outcome.attempt)
}

test "each way for an attempt to end has its reason" {
  expect reason_for("turn 1000, slip 2000, stop 3000, rescued 3000", turn_slip_stop())
    == "Passed every step"
  expect reason_for("slip 2000, rescued 9000", turn_slip_stop()) == "No tight turn in the log"
  expect reason_for("turn 1000, slip 2000, stop 7100, rescued 9000", turn_slip_stop())
    == "No stop within 5 s of the wheel slip"
  expect reason_for(
    "turn 1000, slip 2000, obstacle 3200, stop 4000, rescued 9000",
    turn_slip_stop(),
  ) == "Obstacle seen 1.2 s after the wheel slip"
  expect reason_for("turn 1000, slip 2000, cut_off 4500", turn_slip_stop())
    == "Log ends 2.5 s into the 5 s after the wheel slip"
  expect reason_for("stop 1000, restart 5500, rescued 6000", [event(:stop), no(:restart, 10)])
    == "Restart 4.5 s after the stop"
}

test "an event is only said to be missing if the log is long enough to show that" {
  expect reason_for("turn 1000, slip 2000, obstacle 3200, rescued 7000", turn_slip_stop())
    == "No stop within 5 s of the wheel slip"
  expect reason_for("turn 1000, slip 2000, obstacle 3200, rescued 6900", turn_slip_stop())
    == "Obstacle seen 1.2 s after the wheel slip"
}

test "an undecided run is explained by its waiting attempt, and not its furthest" {
  expect reason_for("turn 1000, slip 2000, turn 19_000, cut_off 20_000", turn_slip_stop())
    == "Log ends 1.0 s into the 3 s after the tight turn"
}

test "with no attempt waiting, a run that's too soon to tell says when its log was cut off" {
  expect reason_for("slip 2000, cut_off 7500", turn_slip_stop())
    == "No tight turn before the log was cut off at 7.5 s"
  expect reason_for("turn 1000, slip 2000, turn 10_000, cut_off 62_500", turn_slip_stop())
    == "No stop within 5 s of the wheel slip, and the log was cut off at 62.5 s"
  expect reason_for("ramp 2000, cut_off 7500", [no(:ramp, 5), event(:turn)])
    == "Ramp 2.0 s after the run's start"
}

test "a run that finished before a limit was up says so, and how long after" {
  expect reason_for("turn 1000, slip 2000, rescued 6900", turn_slip_stop())
    == "Run finished 4.9 s after the wheel slip with no stop"
  expect reason_for("stop 1000, rescued 6000", [event(:stop), no(:restart, 10)])
    == "Run finished 5.0 s after the stop, so its log ends before the 10 s are up"
}

test "an attempt that stops at an uncovered absence and is bound to fail gives that failure" {
  log = "stop 1000, restart 5100, rescued 9000"
  for (last, expected) in [
    (no(:restart, 10), "Restart 4.1 s after the stop"),
    (event(:turn), "No tight turn within 5 s of the stop"),
    (event(:turn, within: 9), "Run finished 8.0 s after the stop with no tight turn"),
  ] {
    expect reason_for(log, [event(:stop), no(:help, 30), last]) == expected
  }

  expect reason_for(log, [no(:help, 30), event(:turn)]) == "No tight turn in the log"
}

test "in a cut-off log it's still waiting, and is bound to fail only if nothing lost could help" {
  log = "stop 1000, restart 5100, cut_off 9000"
  waiting = "Log ends 8.0 s into the 30 s after the stop"
  expect reason_for(log, [event(:stop), no(:help, 30), event(:turn, within: 9)]) == waiting
  expect reason_for(log, [event(:stop), no(:help, 30), no(:restart, 10)])
    == "{waiting}, but a later step fails: restart 4.1 s after the stop"
}

test "a reason rounds the gap between two times, and not the times" {
  expect reason_for(
    "turn 1000, slip 2049, obstacle 3051, stop 4000, rescued 9000",
    turn_slip_stop(),
  ) == "Obstacle seen 1.0 s after the wheel slip"
  expect reason_for("turn 1000, slip 2000, cut_off 6999", turn_slip_stop())
    == "Log ends 4.999 s into the 5 s after the wheel slip"
  expect reason_for("slip 2000, cut_off 9950", turn_slip_stop())
    == "No tight turn before the log was cut off at 10.0 s"
}

test "a gap goes by the limit of the step that the reason is about" {
  steps = [event(:stop), no(:help, 30), no(:restart, 4)]
  expect reason_for("stop 0, restart 3960, cut_off 3990", steps)
    == "Log ends 4.0 s into the 30 s after the stop, "
      + "but a later step fails: restart 3.96 s after the stop"
}

type Shortfall = Int where 0 <= it <= 160

test "whatever a reason's gap, it reads as under the limit just when it is" (
  limit: Seconds,
  short_by: Shortfall,
  from: u16,
) {
  gap = 1000 * limit - short_by
  (slip, end) = ("slip {from}", Int(from) + gap)
  absence = [event(:slip), no(:stop, limit)]
  arrival = [event(:slip), event(:stop, within: limit, without: [:ramp])]
  var reasons: List<Text> = [reason_for("{slip}, stop {end}, rescued 900_000", absence)]
  if short_by > 0 {
    for steps in [absence, arrival] {
      for last in ["rescued {end}", "cut_off {end}"] {
        reasons.push(reason_for("{slip}, {last}", steps))
      }
    }

    reasons.push(reason_for("{slip}, ramp {end}, stop {end}, rescued 900_000", arrival))
  }

  for words in reasons {
    figure = words.words().list().first_where(it => it.has('.')) else panic("it gives a gap")
    shown = read_time(figure) else panic("it's a time")
    expect (shown < 1000 * limit) == (gap < 1000 * limit)
    if short_by <= 50 {
      expect shown == gap and (figure.ends_with(".0") or not figure.ends_with("0"))
    } else {
      expect (shown - gap).abs() <= 50 and figure.cut('.').1?.size == 1
    }
  }
}
