// A closer look at one run, or at a match and its twin.
import icons { Icon }
import widgets/dialog
import ../browsing
import ../finder
import ../rules/attempts { each_attempt }
import ../rules/narrowing { Outcome }
import ../rules/route { Route }
import ../rules/timeline { Window }
import ../rules/times
import ../rules/wording
import ./chips { Badge }
import ./floor_plan { FloorPlan }
import ./lane { Axis, Lane }
import ./logs { Faults }
import ./transport { Transport }

pub view Inspector(outcomes: List<Outcome>) {
  live window = timeline.window_for_every_attempt(outcomes, finder.steps)
  live routes = outcomes.map(it => Route(it.run.log, it.attempt.zero(it.run.log), @window))
  live area = route.area_around(@routes)
  live shelves = route.shelves(@area, @routes)
  var now = F64(-timeline.lead_in)

  title = "Run {outcomes.map(it => it.run.name).join(" beside ")}"

  <dialog.Dialog
    class="inspector"
    class.single={outcomes.size == 1}
    aria-label={title}
    on.close={browsing.close()}
  >
    <header>
      <h2>{title}</h2>
      <Transport now={edit @now} window={@window}/>
      <button class="ghost icon" aria-label="Close" on.click={browsing.close()}>
        <Icon name={icons.x}/>
      </button>
    </header>
    // A file can be dropped here too, and this dialog covers the page's own message.
    <Faults/>
    <div class="sides">
      for index, outcome in outcomes key outcome.run.id {
        <article data-id={outcome.run.id}>
          <Summary outcome={outcome}/>
          <FloorPlan
            outcome={outcome}
            route={@routes[index]}
            area={@area}
            shelves={@shelves}
            window={@window}
            now={@now}
          />
          <Attempts outcome={outcome} window={@window} now={@now}/>
          <WholeLog outcome={outcome}/>
        </article>
      }
    </div>
    <p class="caveat">
      "The logs have no positions, so each route is only a sketch from the events. Where events "
      "crowd together, not all have a badge, but the whole log lists them."
    </p>
  </dialog.Dialog>
}

view Summary(outcome: Outcome) {
  run = outcome.run
  facts = [run.robot, run.floor, run.load, run.ending.label]

  <h3>
    "{run.name} "
    <span class="badge" class.primary={outcome.verdict == :matched}>
      {wording.verdict_name(outcome.verdict)}
    </span>
  </h3>
  <p class="facts">{facts.join(" · ")}</p>
}

// A sensor that chatters begins hundreds of attempts, which are slow to draw and bury the one
// that's replayed. So only that and this many are listed at first.
const first_attempts = 20

// The attempt that's being replayed has a line at the present moment.
view Attempts(outcome: Outcome, window: Window, now: F64) {
  live run = outcome.run
  live attempts = each_attempt(@run, finder.steps)
  var shows_all = false
  live shown: List<Int> = List
    .filled_by(@attempts.size, index => index)
    .filter(index => @shows_all or index < first_attempts or @attempts[index] == outcome.attempt)

  if @attempts.is_empty() {
    <p class="facts">
      if @run.ending == :cut_off {
        "{wording.reason(outcome, finder.steps, outcome.attempt)}."
      } else {
        "The sequence never begins in this run."
      }
    </p>
    return
  }

  <div class="attempt"><strong>"Attempt"</strong><Axis window={window} most_ticks={8}/></div>
  <ol>
    for index in @shown row_height 58 {
      attempt = @attempts[index]
      is_replayed = attempt == outcome.attempt
      <li class="attempt" class.replayed={is_replayed}>
        <span class="when">{times.clock(attempt.zero(@run.log))}</span>
        <Lane
          outcome={outcome}
          steps={finder.steps}
          attempt={attempt}
          window={window}
          now={if is_replayed { now } else { none }}
        />
        <span class="fate" class.completed={attempt.fate == :completed}>
          {wording.reason(outcome, finder.steps, attempt)}
        </span>
      </li>
    }
  </ol>
  if @shown.size < @attempts.size {
    <button class="small more" on.click={@shows_all = true}>
      "Show all {@attempts.size} attempts"
    </button>
  }
}

view WholeLog(outcome: Outcome) {
  log = outcome.run.log
  used = outcome.attempt.played_out().used()

  <details>
    <summary>
      "The whole log: {log.events.size.with_noun("event", "events")} "
      "in {times.exact_clock(log.length)}"
    </summary>
    <ol class="log">
      for place, event in log.events key place {
        <li>
          <span class="when">{times.exact_clock(event.at)}</span>
          <Badge kind={event.kind} is_faint={not used.has(place)}/>
          " {event.kind.label}"
        </li>
      }
    </ol>
  </details>
}
