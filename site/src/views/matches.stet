// The matches, each beside its twin.
import ../browsing
import ../finder
import ../rules/narrowing { Outcome }
import ../rules/pairing
import ../rules/timeline
import ../rules/wording
import ./clues { Clues }
import ./lane { Axis }
import ./run_row { RunRow }

pub view Matches() {
  live matches = browsing.pairs.map(pair => finder.outcomes[pair.matched])
  live twins: List<Outcome> =
    browsing.pairs.filter_map(pair => pair.twin.map(index => finder.outcomes[index]))
  live window = timeline.window_for(@matches + @twins, finder.steps)
  live alike = finder.outcomes.count(outcome => pairing.can_be_twin(outcome))

  if @matches.is_empty() {
    <p class="empty">
      "No run matches. Loosen a time limit, or see under Ruled out how close the others came."
    </p>
    return
  }

  <Clues/>
  if @alike == 0 {
    <p class="no-twin">{wording.why_no_twins(finder.steps)}</p>
  }
  <div class="pair heads" class.twinned={@alike > 0}>
    <div class="head">
      <h2>"Matches " <small>"quickest first · press one to look closer"</small></h2>
      <Axis window={@window}/>
    </div>
    if @alike > 0 {
      <div class="head">
        <h2>
          "Began alike, ended well "
          <small class="alike">"the closest {@twins.size} of {@alike}"</small>
        </h2>
        <Axis window={@window}/>
      </div>
    }
  </div>
  <ul class="lanes matches">
    for pair in browsing.pairs key finder.outcomes[pair.matched].run.id row_height 43 {
      <li class="pair" class.twinned={@alike > 0}>
        ids = pair.members().map(index => finder.outcomes[index].run.id)
        for index in pair.members() {
          <RunRow outcome={finder.outcomes[index]} window={@window} on.open={browsing.open(ids)}/>
        }
        if pair.twin is none and @alike > 0 { <p class="no-twin">"No more runs to compare"</p> }
      </li>
    }
  </ul>
}
