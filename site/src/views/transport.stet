// The controls of a replay. `now` is in milliseconds from the attempt's first event.
import icons { Icon }
import ../rules/runs { ms_per_tenth }
import ../rules/timeline
import ../rules/times

// A replay runs at twice the speed of the trial.
const speed = 2.0

pub view Transport(edit now: F64, window: timeline.Window) {
  var is_playing = not Window.matches_media("(prefers-reduced-motion: reduce)")
  live end = F64(window.to)
  live moment = window.moment_at(@now)

  task play {
    run while @is_playing

    if @now >= @end { @now = F64(window.from) }
    var last_frame = await Window.next_frame()
    while @now < @end {
      frame = await Window.next_frame()

      // A hidden tab gets no frames, so a long gap mustn't skip the replay ahead.
      @now = min(@now + min(frame - last_frame, 100.0) * speed, @end)
      last_frame = frame
    }

    @is_playing = false
  }

  <div class="transport">
    <button class="primary" autofocus on.click={@is_playing = not @is_playing}>
      if @is_playing { <Icon name={icons.pause}/>"Pause" } else { <Icon name={icons.play}/>"Play" }
    </button>
    // The slider counts tenths, so that each press of an arrow key shows on the clock.
    <input
      type="range"
      aria-label="Time in the replay"
      aria-valuetext={times.offset(@moment)}
      min={window.from / ms_per_tenth}
      max={window.to / ms_per_tenth}
      value={@moment / ms_per_tenth}
      on.input={
        @is_playing = false
        @now = F64(value * ms_per_tenth)
      }
    />
    <span class="now">{times.offset(@moment)}</span>
  </div>
}
