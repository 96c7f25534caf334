// Writes runs as a file of logs. It's as brief as the form allows, so that logs which were within
// the limits when they were opened still are.
import csv
import ./log_rows { Column, Entry, read_time }
import ./runs { Milliseconds, Run }
import ./times

pub fn write_logs(runs: [Run]) -> Text {
  // A mark to keep a spreadsheet from running a name as a formula would change that name.
  var writer = csv.Writer.for_programs(',', line_ending: :lf)
  writer.write_row(Column.all.map(column => "{column.label}"))
  for run in runs {
    for (at, entry) in entries_of(run) {
      writer.write_row([
        run.name,
        run.robot,
        run.floor,
        run.load,
        times.in_file(at),
        write_entry(entry),
      ])
    }
  }

  writer.take_text()
}

// A log that was cut off at its last event needs no ending, and its file may have no room for one.
pub fn entries_of(run: Run) -> List<(Milliseconds, Entry)> {
  var entries = run.log.events.map(event => (event.at, Entry.event(event.kind)))
  if run.ending != :cut_off or run.log.events.last()?.at != run.log.length {
    entries.push((run.log.length, :ending(run.ending)))
  }

  entries
}

// Saving rounds no time.
pub proof fn times_read_back(at: Milliseconds) {
  require at <= 86_400_000
  claim read_time(times.in_file(at)) == at
}

fn write_entry(entry: Entry) -> Text {
  match entry {
    :event(kind) => kind.name
    :ending(ending) => ending.word
    :other(name) => name
  }
}

// Excel garbles a CSV file that isn't ASCII, unless it begins with a byte order mark.
pub fn marked(text: Str) -> Text {
  if text.char_count() == text.size { text } else { "\u{feff}{text}" }
}
