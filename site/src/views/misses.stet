// The runs that didn't match, each with the reason.
import ../browsing
import ../finder
import ../rules/timeline
import ../rules/wording
import ./lane { Axis }
import ./run_row { RunRow }

pub view Misses() {
  live window = timeline.window_for(browsing.listed, finder.steps)

  <div class="intro">
    <p>
      if browsing.verdict == :undecided {
        "These runs are neither matches nor comparisons. Either the log was cut off, and may have "
        "lost a match, or the run finished during an absence, and would match had its log gone on "
        "with nothing more happening."
      } else {
        "These runs finished with every attempt failed or bound to fail, or broke an absence that "
        "counts from the start. Each lane shows the attempt that got furthest, and where it fails."
      }
    </p>
    <StepChoice/>
  </div>
  if browsing.listed.is_empty() {
    <p class="empty">"There are no such runs."</p>
    return
  }

  <div class="miss heads"><div class="scale"><Axis window={@window}/></div></div>
  <ul class="lanes misses">
    for outcome in browsing.listed key outcome.run.id row_height 43 {
      <li class="miss">
        <RunRow outcome={outcome} window={@window} on.open={browsing.open([outcome.run.id])}/>
        <p class="reason">{wording.reason(outcome, finder.steps, outcome.attempt)}</p>
      </li>
    }
  </ul>
}

view StepChoice() {
  <div class="segmented" role="group" aria-label="Where the runs fell">
    <button aria-pressed={browsing.chosen_step is none} on.click={browsing.show(browsing.verdict)}>
      "At any step"
    </button>
    for index in 0..finder.steps.size {
      <button
        aria-label="At step {index + 1}"
        aria-pressed={browsing.chosen_step == index}
        on.click={browsing.show(browsing.verdict, step: index)}
      >
        "{index + 1}"
      </button>
    }
  </div>
}
