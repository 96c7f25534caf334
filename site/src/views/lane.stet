// One run's events along a timeline, and the axis that lanes share.
import ../browsing
import ../rules/attempts { Attempt }
import ../rules/badges { Callout }
import ../rules/narrowing { Outcome }
import ../rules/runs { ms_per_second }
import ../rules/steps { Step }
import ../rules/timeline { Mark, Span, Window }
import ../rules/times
import ../rules/wording
import ./chips { Badge, Unknown }

pub view Axis(window: Window, most_ticks: Int = 9) {
  <div class="axis" aria-hidden="true">
    for time in window.ticks(most_ticks) {
      seconds = time / ms_per_second
      <span class.zero={time == 0} style.left="{window.percent(time)}%">
        if time > 0 { "+{seconds} s" } else if time < 0 { "−{-seconds} s" } else { "0" }
      </span>
    }
  </div>
}

pub view Lane(outcome: Outcome, steps: [Step], attempt: Attempt, window: Window, now: F64? = none) {
  log = outcome.run.log
  zero = attempt.zero(log)
  end = log.length - zero
  spans = timeline.spans(log, steps, attempt)
  chosen = badges.for_lane(timeline.marks(log, attempt), window, browsing.spotlight)
  callouts = chosen.callouts(spans, window)
  gaps = gaps_between(callouts)

  <span
    class="lane"
    class.crowded={log.events.size > badges.most_bystanders or callouts.size > badges.few_events}
    style.--room="{max(gaps.sum(), 1)}"
    role="img"
    aria-label={wording.story(outcome, steps, attempt)}
  >
    <span class="rule" style.left="{window.percent(0)}%"></span>
    <Stretch class="moving" window={window} from={-zero} to={end}/>
    for index, (from, to) in timeline.standstills(log, least_gap: window.least_gap()) key index {
      <Stretch class="standing" window={window} from={from - zero} to={to - zero}/>
    }
    <Stretch
      class={if outcome.run.ending == :cut_off { "unlogged" } else { "finished" }}
      window={window}
      from={end}
      to={window.to}
    />
    for index, span in spans key index {
      <Stretch
        class="wait {span.observed.name} kind-{span.kind.name}"
        window={window}
        from={span.from}
        to={span.to}
      />
    }
    for mark in chosen.behind {
      <EventMark class="behind" mark={mark} zero={zero} style.left="{window.percent(mark.at)}%"/>
    }
    <Callouts callouts={callouts} gaps={gaps} window={window} zero={zero}/>
    if now is some(time) {
      <span
        class="playhead"
        style.left="{window.percent(time.to_int_clamped(window.from, window.to))}%"
      ></span>
    }
  </span>
}

view Stretch(window: Window, from: Int, to: Int, ...span) {
  width = window.percent(to) - window.percent(from)
  if width > 0.0 {
    <span style.left="{window.percent(from)}%" style.width="{width}%" ...></span>
  }
}

fn is_faint(mark: Mark) -> Bool { mark.role == :bystander and browsing.spotlight != mark.kind }

// How many pixels across lane.css draws a badge, at most. Handing these to the style sheet makes
// crowded lanes slower, so it has its own copies, and a test checks that they agree.
const bold_size = 22
const faint_size = 16
const ringed_size = 29

// The room that a badge needs. One that has no ring gets a pixel for its outline.
fn width_of(callout: Callout) -> Int {
  match callout.subject {
    :event(mark) if mark.role == :spoiler => ringed_size
    :event(mark) if is_faint(mark) => faint_size + 1
    else => bold_size + 1
  }
}

// How far the middle of each badge has to be from the next, so that neither covers the other.
fn gaps_between(callouts: [Callout]) -> List<Int> {
  widths = callouts.map(callout => width_of(callout))
  List.filled_by(max(widths.size - 1, 0), index => (widths[index] + widths[index + 1]) / 2)
}

// Badges that move aside for each other, each with a line to a tick at its true time. Only the
// style sheet knows how much room there is, so each is drawn inside the one before, to inherit its
// place.
view Callouts(callouts: [Callout], gaps: [Int], window: Window, zero: Int) {
  callout = callouts.first() else return

  <span class="callout" style.--at="{window.percent(callout.at)}%" style.--later="{gaps.sum()}">
    <span class="tick kind-{callout.kind.name}"></span>
    <span class="leader kind-{callout.kind.name}"></span>
    match callout.subject {
      :event(mark) => <EventMark mark={mark} zero={zero}/>
      :deadline(span) => <DeadlineMark span={span}/>
    }
    if gaps.first() is some(gap) {
      <span class="later-callouts" style.--gap="{gap}">
        <Callouts callouts={callouts[1..]} gaps={gaps[1..]} window={window} zero={zero}/>
      </span>
    }
  </span>
}

// If a step's event didn't come, a hollow badge stands at the deadline, or where the run finished.
view DeadlineMark(span: Span) {
  if span.observed == :absent {
    <span class="mark deadline" data-tip="No {wording.noun(span.kind)} by here">
      <Badge kind={span.kind} is_absent={true}/>
    </span>
  } else {
    <span class="mark deadline" data-tip="Too soon to tell"><Unknown/></span>
  }
}

view EventMark(mark: Mark, zero: Int, ...span) {
  <span
    class="mark {mark.role.name}"
    class.spotlit={browsing.spotlight == mark.kind}
    data-tip="{mark.kind.label} at {times.clock(zero + mark.at)}"
    ...
  >
    <Badge kind={mark.kind} is_faint={is_faint(mark)}/>
  </span>
}
