// The ribbon under the steps, which narrows with the number of runs that are left.
import ../browsing
import ../finder
import ../rules/matching { Verdict }
import ../rules/narrowing
import ../rules/wording

pub view Source() {
  total = finder.outcomes.size

  <div class="funnel">
    <Ribbon from={total} to={total}/>
    <p class="survivors"><strong>"{total}"</strong> " runs"</p>
  </div>
}

pub view Segment(index: Size) {
  live tally = narrowing.tally(finder.outcomes, index)

  <div class="funnel">
    <Ribbon from={@tally.reached} to={@tally.survived}/>
    <p class="survivors"><strong>"{@tally.survived}"</strong> " left"</p>
    <p class="losses">
      <Loss verdict={:ruled_out} count={@tally.ruled_out} index={index}/>
      <Loss verdict={:undecided} count={@tally.undecided} index={index}/>
    </p>
  </div>
}

// A count of runs that fell at a step, which lists them when it's pressed.
view Loss(verdict: Verdict, count: Size, index: Size) {
  if count == 0 { return }

  words = "{count} {wording.verdict_name(verdict).lower_ascii()}"

  <button
    class="link"
    aria-label="{words} at step {index + 1}"
    on.click={
      browsing.show(verdict, step: index)
      Window.scroll_into_view("verdicts")
    }
  >
    {words}
  </button>
}

// It's 100 units high when every run is left.
view Ribbon(from: Size, to: Size) {
  total = F64(max(finder.outcomes.size, 1))
  left = 100.0 - 100.0 * F64(from) / total
  right = 100.0 - 100.0 * F64(to) / total

  <svg class="ribbon" viewBox="0 0 100 100" preserveAspectRatio="none" aria-hidden="true">
    <path class="lost" d="M0 {left} H100 V100 H0 Z"/>
    <path class="left" d="M0 {left} C25 {left} 20 {right} 45 {right} H100 V100 H0 Z"/>
  </svg>
}
