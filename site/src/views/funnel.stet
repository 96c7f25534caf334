// The ribbon under the steps, which narrows with the number of runs that are left.
import ../rules/narrowing { Tally }

pub view Source(total: Size) {
  <div class="funnel">
    <Ribbon from={total} to={total} total={total}/>
    <p class="survivors"><strong>"{total}"</strong> " runs"</p>
  </div>
}

pub view Segment(tally: Tally, total: Size) {
  <div class="funnel">
    <Ribbon from={tally.reached} to={tally.survived} total={total}/>
    <p class="survivors"><strong>"{tally.survived}"</strong> " left"</p>
    <p class="losses">
      <span>"{tally.ruled_out} ruled out"</span>
      if tally.undecided > 0 { <span>"{tally.undecided} too soon to tell"</span> }
    </p>
  </div>
}

// It's 100 units high when every run is left.
view Ribbon(from: Size, to: Size, total: Size) {
  left = 100.0 - 100.0 * F64(from) / F64(max(total, 1))
  right = 100.0 - 100.0 * F64(to) / F64(max(total, 1))

  <svg class="ribbon" viewBox="0 0 100 100" preserveAspectRatio="none" aria-hidden="true">
    <path class="lost" d="M0 {left} H100 V100 H0 Z"/>
    <path class="left" d="M0 {left} C25 {left} 20 {right} 45 {right} H100 V100 H0 Z"/>
  </svg>
}
