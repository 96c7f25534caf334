// How times are rounded and written, on the page and in a saved file.
import ./runs { Milliseconds, ms_per_second, ms_per_tenth }
import ./steps { Seconds }

// The number of tenths of a second that a time is shown as. A half goes away from zero.
pub fn nearest_tenths(time: Int) -> Int {
  claim (100 * result - time).abs() <= 50
  claim if (100 * result - time).abs() == 50 { (100 * result).abs() > time.abs() }

  half = ms_per_tenth / 2
  (if time < 0 { time - half } else { time + half }) / ms_per_tenth
}

fn rounded(time: Milliseconds) -> Milliseconds { nearest_tenths(time) * ms_per_tenth }

// What follows the point in a time. It has at least one place, and no needless zeros after that.
fn places(time: Milliseconds) -> Text {
  thousandths = time % ms_per_second
  if thousandths % 100 == 0 { return "{thousandths / 100}" }
  if thousandths % 10 == 0 { (thousandths / 10).zero_pad(2) } else { thousandths.zero_pad(3) }
}

// Writes all of a time as a saved file has it, as in "18" or "18.25".
pub fn in_file(time: Milliseconds) -> Text {
  whole = time / ms_per_second
  if time % ms_per_second == 0 { "{whole}" } else { "{whole}.{places(time)}" }
}

fn exact_seconds(time: Milliseconds) -> Text { "{time / ms_per_second}.{places(time)} s" }

// Writes a time as seconds to the nearest tenth, as in "2.5 s".
pub fn seconds(time: Milliseconds) -> Text { exact_seconds(rounded(time)) }

// Writes a time before or after an attempt's first event, as in "+2.5 s".
pub fn offset(time: Int) -> Text {
  "{if nearest_tenths(time) < 0 { "−" } else { "+" }}{seconds(time.abs())}"
}

// Writes all of a time in a run, as in "1:02.54".
pub fn exact_clock(time: Milliseconds) -> Text {
  whole = time / ms_per_second
  "{whole / 60}:{(whole % 60).zero_pad(2)}.{places(time)}"
}

// The same to the nearest tenth.
pub fn clock(time: Milliseconds) -> Text { exact_clock(rounded(time)) }

// Writes a gap for a reason about a step with this limit.
pub fn gap(time: Milliseconds, limit: Seconds) -> Text { exact_seconds(shown_gap(time, limit)) }

// The figure that a reason gives for a gap. It's rounded, unless that would take it up to the
// limit.
fn shown_gap(time: Milliseconds, limit: Seconds) -> Milliseconds {
  claim (result < 1000 * limit) == (time < 1000 * limit)
  claim result == time or (result % 100 == 0 and (result - time).abs() <= 50)

  if time < rounded(time) and rounded(time) == limit * ms_per_second { time } else { rounded(time) }
}
