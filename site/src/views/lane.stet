// One run's events along a timeline, and the axis that lanes share.
import ../browsing
import ../rules/attempts { Attempt }
import ../rules/narrowing { Outcome }
import ../rules/steps { Step }
import ../rules/timeline { Mark, Span, Window }
import ../rules/wording
import ./chips { Badge, Unknown }

pub view Axis(window: Window, most_ticks: Int = 9) {
  <div class="axis" aria-hidden="true">
    for time in window.ticks(most_ticks) {
      <span class.zero={time == 0} style.left="{window.percent(time)}%">
        if time > 0 { "+{time / 10} s" } else if time < 0 { "−{-time / 10} s" } else { "0" }
      </span>
    }
  </div>
}

pub view Lane(outcome: Outcome, steps: [Step], attempt: Attempt, window: Window, now: F64? = none) {
  log = outcome.run.log
  zero = attempt.zero(log)
  end = log.length - zero

  <span class="lane" role="img" aria-label={wording.story(outcome, steps, attempt)}>
    <span class="rule" style.left="{window.percent(0)}%"></span>
    <Stretch class="moving" window={window} from={-zero} to={end}/>
    for (from, to) in timeline.standstills(log) key from {
      <Stretch class="standing" window={window} from={from - zero} to={to - zero}/>
    }
    <Stretch
      class={if outcome.run.ending == :cut_off { "unlogged" } else { "finished" }}
      window={window}
      from={end}
      to={window.to}
    />
    for index, span in timeline.spans(log, steps, attempt) key index {
      <Wait span={span} window={window}/>
    }
    for mark in timeline.marks(log, attempt) if window.has(mark.at) {
      <EventMark mark={mark} window={window} zero={zero}/>
    }
    if now is some(time) {
      <span
        class="playhead"
        style.left="{window.percent(time.to_int_clamped(window.from, window.to))}%"
      ></span>
    }
  </span>
}

view Stretch(window: Window, from: Int, to: Int, ...span) {
  width = window.percent(to) - window.percent(from)
  if width > 0.0 {
    <span style.left="{window.percent(from)}%" style.width="{width}%" ...></span>
  }
}

// The time that a step waited. If its event didn't come, a hollow badge stands at the deadline, or
// where the run finished. An uncovered absence has none, since it wasn't passed.
view Wait(span: Span, window: Window) {
  <Stretch
    class="wait {span.observed.name} kind-{span.kind.name}"
    window={window}
    from={span.from}
    to={span.to}
  />
  if window.has(span.to) and span.observed is :absent | :unknown {
    is_absent = span.observed == :absent
    <span
      class="mark deadline"
      style.left="{window.percent(span.to)}%"
      data-tip={if is_absent { "No {wording.noun(span.kind)} by here" } else { "Too soon to tell" }}
    >
      if is_absent {
        <Badge kind={span.kind} is_absent={true}/>
      } else {
        <Unknown/>
      }
    </span>
  }
}

view EventMark(mark: Mark, window: Window, zero: Int) {
  is_spotlit = browsing.spotlight == mark.kind

  <span
    class="mark {mark.role.name}"
    class.spotlit={is_spotlit}
    style.left="{window.percent(mark.at)}%"
    data-tip="{mark.kind.label} at {wording.clock(zero + mark.at)}"
  >
    <Badge kind={mark.kind} is_faint={mark.role == :bystander and not is_spotlit}/>
  </span>
}
