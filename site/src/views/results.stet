// The panel of runs that the search found.
import ../finder
import ../rules/timeline
import ../rules/wording
import ./lane { Axis }
import ./run_row { RunRow }

pub view Results() {
  live matches = finder.outcomes.filter(outcome => outcome.verdict == :matched)
  live window = timeline.window_for(@matches, finder.steps)

  <section class="panel results" aria-label="Results">
    <p class="sentence">{wording.sentence(finder.steps)}</p>
    <div class="scale"><Axis window={@window}/></div>
    <ul class="matches">
      for outcome in @matches key outcome.run.id row_height 43 {
        <li><RunRow outcome={outcome} window={@window}/></li>
      }
    </ul>
  </section>
}
