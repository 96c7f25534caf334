// The events that tell the matches from their twins. Pressing one picks it out in every lane.
import ../browsing
import ./chips { Badge }

pub view Clues() {
  if browsing.found_clues.is_empty() { return }
  <div class="clues">
    <h2>"What else differs" <small>"up to the last step"</small></h2>
    for clue in browsing.found_clues {
      <button
        class="clue kind-{clue.kind.name}"
        aria-pressed={browsing.spotlight == clue.kind}
        data-tip="Pick it out in the lanes"
        on.click={browsing.toggle_spotlight(clue.kind)}
      >
        <Badge kind={clue.kind}/>
        <strong>{clue.kind.label}</strong>
        <Share count={clue.in_matches} of={clue.pairs} side="matches"/>
        <Share count={clue.in_twins} of={clue.pairs} side="beside them"/>
      </button>
    }
  </div>
}

view Share(count: Int, of: Int, side: Str) {
  <span class="side">
    <span class="words">"{count} of {of} {side}"</span>
    <span class="bar"><span style.width="{100 * count / of}%"></span></span>
  </span>
}
