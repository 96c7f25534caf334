// A closer look at one run, or at a match and its twin.
import icons { Icon }
import widgets/dialog
import ../browsing
import ../finder
import ../rules/attempts { each_attempt }
import ../rules/narrowing { Outcome }
import ../rules/runs { Run }
import ../rules/timeline { Window }
import ../rules/wording
import ./chips { Badge }
import ./lane { Axis, Lane }

pub view Inspector(outcomes: List<Outcome>) {
  title = "Run {outcomes.map(it => "#{it.run.id}").join(" beside ")}"

  <dialog.Dialog
    class="inspector"
    class.single={outcomes.size == 1}
    aria-label={title}
    on.close={browsing.close()}
  >
    <header>
      <h2>{title}</h2>
      <button class="ghost icon" aria-label="Close" on.click={browsing.close()}>
        <Icon name={icons.x}/>
      </button>
    </header>
    <div class="sides">
      for outcome in outcomes key outcome.run.id {
        <article data-id={outcome.run.id}>
          <Summary outcome={outcome}/>
          <Attempts run={outcome.run}/>
          <WholeLog outcome={outcome}/>
        </article>
      }
    </div>
  </dialog.Dialog>
}

view Summary(outcome: Outcome) {
  run = outcome.run
  facts = [run.robot, run.floor.label, run.load.label, run.ending.label]

  <h3>
    "#{run.id} "
    <span class="badge" class.primary={outcome.verdict == :matched}>
      {wording.verdict_name(outcome.verdict)}
    </span>
  </h3>
  <p class="facts">{facts.join(" · ")}</p>
}

view Attempts(run: Run) {
  live attempts = each_attempt(run.log, finder.steps)
  live window = Window.around(@attempts.map(it => timeline.reach(run.log, finder.steps, it)))

  if @attempts.is_empty() {
    <p class="facts">"The sequence never begins in this run."</p>
    return
  }

  <div class="attempt"><strong>"Attempt"</strong><Axis window={@window} most_ticks={6}/></div>
  <ol>
    for index, attempt in @attempts key index {
      <li class="attempt" class.completed={attempt.fate == :completed}>
        <span class="when">{wording.clock(attempt.zero(run.log))}</span>
        <Lane run={run} steps={finder.steps} attempt={attempt} window={@window}/>
        <span class="fate">{wording.reason(run.log, finder.steps, attempt)}</span>
      </li>
    }
  </ol>
}

view WholeLog(outcome: Outcome) {
  log = outcome.run.log

  <details>
    <summary>
      "The whole log: {log.events.size.with_noun("event", "events")} in {wording.clock(log.length)}"
    </summary>
    <ol class="log">
      for place, event in log.events key place {
        <li>
          <span class="when">{wording.clock(event.at)}</span>
          <Badge kind={event.kind} is_faint={not outcome.attempt.trail.has(place)}/>
          " {event.kind.label}"
        </li>
      }
    </ol>
  </details>
}
