// Gathers a file's rows into runs, or refuses the whole file.
import unicode
import ./log_faults { faults_between, is_spelt_one_way }
import ./log_limits { max_bytes, max_megabytes, max_rows }
import ./log_rows { Fault, NameColumn, Row, over_limit, read_sheet }
import ./names { has_lookalikes }
import ./runs { Ending, Event, Log, Logbook, Milliseconds, Run }
import ./saving

part log_file_rules

const most_faults = 10

// Saving can lengthen a row by a few bytes, as when "x" gives way to "cut off", but not by ten.
const most_growth = 10 * max_rows

// An event that isn't searched, as it was first spelt.
pub data Unsearched { name: Text, rows: Int }

pub type Contents { pub readonly logbook: Logbook, pub readonly unsearched: List<Unsearched> }
  // No two names in a column look the same.
  claim not has_lookalikes(@logbook.runs)

// `faults` has the first of them, and `count` says how many were found.
pub data Refusal { faults: List<Fault>, count: Int = 1 }

pub fn Refusal.of(message: Str) -> Refusal { Refusal { faults: [Fault { message }] } }

fn too_large() -> Refusal { Refusal { faults: [over_limit(none, "{max_megabytes} MB")] } }

// Refuses a file that's too large to be worth reading.
pub fn check_size(bytes: Int) {
  if bytes > max_bytes + most_growth { fail too_large() }
}

// Saved logs always have to open again, so they alone may be a little over the limit.
pub fn read_file(text: Str, bytes: Int) -> Contents fails Refusal {
  if bytes <= max_bytes { return read_logs(text) }
  contents = read_logs(text) catch _ { fail too_large() }
  if saving.write_logs(contents.logbook.runs) != text { fail too_large() }
  contents
}

pub fn read_logs(text: Str) -> Contents fails Refusal {
  sheet = read_sheet(text)
  var faults = sheet.faults + faults_between(sheet.rows)
  if faults.is_empty() {
    if not sheet.rows.is_empty() { return gather(sheet.rows) }
    faults.push(Fault { message: "The file has no runs." })
  }

  faults.sort_by(fault => fault.line else 0)
  fail Refusal { faults: faults.first_items(most_faults), count: faults.size }
}

fn gather(rows: [Row]) -> Contents {
  proved require every column in NameColumn.all { is_spelt_one_way(rows, column) }

  // Each row belongs to just one run, which is made from its own rows alone.
  claim every row in rows {
    any run in result.logbook.runs { run.name == row.run }
  }

  claim every later, run in result.logbook.runs {
    every earlier in 0..later { result.logbook.runs[earlier].name != run.name }
  }

  claim every run in result.logbook.runs {
    is_made_from(run, rows.filter(row => row.run == run.name))
  }

  claim result.unsearched.sum(it => it.rows) == rows.count(row => row.entry is :other(_))

  var runs = List<Run>()
  for _, own in rows.group_by(row => row.run) {
    invariant every run in runs {
      any row in rows { has_names_of(run, row) }
    }

    runs.push(run_from(runs.size, own))
  }

  floors = runs.group_by(run => run.floor).keys()
  loads = runs.group_by(run => run.load).keys()
  Contents { logbook: Logbook { runs, floors, loads }, unsearched: count_unsearched(rows) }
}

fn time_of(row: Row) -> Milliseconds { row.at else panic("a bad time refuses the file") }

fn event_in(row: Row) -> Event? {
  :event(kind) = row.entry else return none
  Event { at: time_of(row), kind }
}

fn ending_in(row: Row) -> Ending? {
  :ending(ending) = row.entry else return none
  ending
}

// No row comes after a run's ending, so with one or without, its log is as long as its latest row.
fn run_from(id: Int, rows: [Row]) -> Run {
  claim has_names_of(result, rows[0]) and is_made_from(result, rows)

  first = rows.first() else panic("a run has a row")
  events = rows.filter_map(row => event_in(row)).sorted_by(event => event.at)
  length = rows.map(row => time_of(row)).max() else panic("a run has a row")
  Run {
    id,
    name: first.run,
    robot: first.robot,
    floor: first.floor,
    load: first.load,
    ending: rows.filter_map(row => ending_in(row)).first() else :cut_off,
    log: Log { events, length },
  }
}

fn count_unsearched(rows: [Row]) -> List<Unsearched> {
  claim result.sum(it => it.rows) == rows.count(row => row.entry is :other(_))

  var found = Map<Text, Unsearched>()
  for done, row in rows {
    invariant found.values().sum(it => it.rows) == rows[..done].count(it => it.entry is :other(_))

    :other(name) = row.entry else continue
    found.get_or_insert(unicode.fold_full(name), Unsearched { name, rows: 0 }).rows += 1
  }

  found.values()
}
