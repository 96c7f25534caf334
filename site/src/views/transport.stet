// The controls of a replay. `now` is in tenths of a second from the attempt's first event.
import icons { Icon }
import ../rules/timeline
import ../rules/wording

// A replay runs at twice the speed of the trial.
const tenths_per_millisecond = 0.02

pub view Transport(edit now: F64, window: timeline.Window) {
  var is_playing = not Window.matches_media("(prefers-reduced-motion: reduce)")
  live end = F64(window.to)
  live tenths = @now.floor().to_int_clamped(window.from, window.to)

  task play {
    run while @is_playing

    if @now >= @end { @now = F64(window.from) }
    var last_frame = await Window.next_frame()
    while @now < @end {
      frame = await Window.next_frame()

      // A hidden tab gets no frames, so a long gap mustn't skip the replay ahead.
      @now = min(@now + min(frame - last_frame, 100.0) * tenths_per_millisecond, @end)
      last_frame = frame
    }

    @is_playing = false
  }

  <div class="transport">
    <button class="primary" autofocus on.click={@is_playing = not @is_playing}>
      if @is_playing { <Icon name={icons.pause}/>"Pause" } else { <Icon name={icons.play}/>"Play" }
    </button>
    <input
      type="range"
      aria-label="Time in the replay"
      aria-valuetext={wording.offset(@tenths)}
      min={window.from}
      max={window.to}
      value={@tenths}
      on.input={
        @is_playing = false
        @now = F64(value)
      }
    />
    <span class="now">{wording.offset(@tenths)}</span>
  </div>
}
