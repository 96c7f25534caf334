// Gathers a file's rows into runs, or refuses the whole file.
import unicode
import ./log_limits {
  max_bytes, max_events, max_facet_names, max_megabytes, max_name_length, max_rows, max_runs,
}
import ./log_rows { Column, Fault, Row, over_limit, quoted, read_sheet }
import ./names { are_confusable, has_lookalikes, look_of }
import ./runs { Ending, Event, Log, Logbook, Milliseconds, Run }
import ./saving

part log_file_rules

const most_faults = 10

// Saving can lengthen a row by a few bytes, as when "x" gives way to "cut off", but not by ten.
const most_growth = 10 * max_rows

// An event that isn't searched, as it was first spelt.
pub data Unsearched { name: Text, rows: Int }

pub type Contents { pub readonly logbook: Logbook, pub readonly unsearched: List<Unsearched> }
  // No two names in a column look the same.
  claim not has_lookalikes(@logbook.runs)

// `faults` has the first of them, and `count` says how many were found.
pub data Refusal { faults: List<Fault>, count: Int = 1 }

pub fn Refusal.of(message: Str) -> Refusal { Refusal { faults: [Fault { message }] } }

fn too_large() -> Refusal { Refusal { faults: [over_limit(none, "{max_megabytes} MB")] } }

// Refuses a file that's too large to be worth reading.
pub fn check_size(bytes: Int) {
  if bytes > max_bytes + most_growth { fail too_large() }
}

// Saved logs always have to open again, so they alone may be a little over the limit.
pub fn read_file(text: Str, bytes: Int) -> Contents fails Refusal {
  if bytes <= max_bytes { return read_logs(text) }
  contents = read_logs(text) catch _ { fail too_large() }
  if saving.write_logs(contents.logbook.runs) != text { fail too_large() }
  contents
}

pub fn read_logs(text: Str) -> Contents fails Refusal {
  sheet = read_sheet(text)
  var faults = sheet.faults + faults_between(sheet.rows)
  if faults.is_empty() {
    if not sheet.rows.is_empty() { return gather(sheet.rows) }
    faults.push(Fault { message: "The file has no runs." })
  }

  faults.sort_by(fault => fault.line else 0)
  fail Refusal { faults: faults.first_items(most_faults), count: faults.size }
}

const name_columns: List<Column> = [:run, :robot, :floor, :load]

// The faults that only show when rows are compared.
fn faults_between(rows: [Row]) -> List<Fault> {
  claim if result.is_empty() {
    every column in name_columns { is_spelt_one_way(rows, column) }
  }

  var faults = List<Fault>()
  for column in name_columns { faults += faults_in_names(rows, column) }
  for name, own in rows.group_by(row => row.run) {
    if not name.is_empty() { faults += faults_in_run(name, own) }
  }

  faults
}

fn name_in(row: Row, column: Column) -> Str {
  match column {
    :run => row.run
    :robot => row.robot
    :floor => row.floor
    :load => row.load
    :time | :event => panic("those columns don't hold names")
  }
}

table most_names(column: Column) -> Int? {
  :run            => max_runs
  :floor or :load => max_facet_names
  else            => none
}

// A name is only blamed where it first appears, and its later spellings don't count as more names.
fn faults_in_names(rows: [Row], column: Column) -> List<Fault> {
  claim if result.is_empty() { is_spelt_one_way(rows, column) }

  var faults = List<Fault>(), seen = Set<Text>(), first_with_look = Map<Text, Row>()
  for done, row in rows {
    invariant every it in rows[..done] {
      name_in(it, column) == "" or seen.has(name_in(it, column))
    }

    invariant if faults.is_empty() {
      every it in seen {
        first_with_look.get(look_of(it)) is some(first) and name_in(first, column) == it
      }
    }

    name = name_in(row, column)
    if name.is_empty() or seen.has(name) { continue }
    look = look_of(name)
    if first_with_look.get(look) is some(first) {
      faults.push(lookalike(row, first, column))
    } else {
      count = first_with_look.size
      if most_names(column) == count {
        faults.push(over_limit(row.line, "{count.with_commas()} {column.name}s"))
      }

      first_with_look[look] = row
    }

    if unicode.grapheme_count(name) > max_name_length {
      faults.push(over_limit(row.line, "{max_name_length} characters in a {column.name}'s name"))
    }

    seen.add(name)
  }

  faults
}

fn lookalike(row: Row, first: Row, column: Column) -> Fault {
  message = "The {column.name} {quoted(name_in(row, column))} looks the same as "
    + "{quoted(name_in(first, column))} on line {first.line}, "
    + "but its spaces, accents or invisible characters differ."

  Fault { line: row.line, message }
}

fn faults_in_run(name: Str, rows: [Row]) -> List<Fault> {
  var faults = List<Fault>()
  for column in [Column.robot, :floor, :load] {
    first = rows.first_where(row => not name_in(row, column).is_empty()) else continue
    was = name_in(first, column)
    others = rows.filter(row => not name_in(row, column).is_empty() and name_in(row, column) != was)
    if others.is_empty() { continue }
    look = look_of(was)
    for row in others {
      // Another spelling of the same name has a fault of its own.
      now = name_in(row, column)
      if look_of(now) == look { continue }
      change = "from {quoted(was)} on line {first.line} to {quoted(now)}"
      message = "Run {quoted(name)} changes its {column.name} {change}."
      faults.push(Fault { line: row.line, message })
    }
  }

  if rows.first_where(row => row.entry is :ending(_)) is some(ending) {
    for row in rows {
      if row.entry is :ending(_) and row.line != ending.line {
        message = "Run {quoted(name)} already has an ending, on line {ending.line}."
        faults.push(Fault { line: row.line, message })
      } else if row.at is some(at) and ending.at is some(end) and at > end {
        message = "This row is timed after the ending of run {quoted(name)}, on line {ending.line}."
        faults.push(Fault { line: row.line, message })
      }
    }
  }

  if rows.filter(row => row.entry is :event(_)).get(max_events) is some(row) {
    faults.push(over_limit(row.line, "{max_events} searched events in a run"))
  }

  faults
}

fn gather(rows: [Row]) -> Contents {
  proved require every column in name_columns { is_spelt_one_way(rows, column) }

  // Each row belongs to just one run, which is made from its own rows alone.
  claim every row in rows {
    any run in result.logbook.runs { run.name == row.run }
  }

  claim every later, run in result.logbook.runs {
    every earlier in 0..later { result.logbook.runs[earlier].name != run.name }
  }

  claim every run in result.logbook.runs {
    is_made_from(run, rows.filter(row => row.run == run.name))
  }

  claim result.unsearched.sum(it => it.rows) == rows.count(row => row.entry is :other(_))

  var runs = List<Run>()
  for _, own in rows.group_by(row => row.run) {
    invariant every run in runs {
      any row in rows { has_names_of(run, row) }
    }

    runs.push(run_from(runs.size, own))
  }

  floors = runs.group_by(run => run.floor).keys()
  loads = runs.group_by(run => run.load).keys()
  Contents { logbook: Logbook { runs, floors, loads }, unsearched: count_unsearched(rows) }
}

fn time_of(row: Row) -> Milliseconds { row.at else panic("a bad time refuses the file") }

fn event_in(row: Row) -> Event? {
  :event(kind) = row.entry else return none
  Event { at: time_of(row), kind }
}

fn ending_in(row: Row) -> Ending? {
  :ending(ending) = row.entry else return none
  ending
}

// No row comes after a run's ending, so with one or without, its log is as long as its latest row.
fn run_from(id: Int, rows: [Row]) -> Run {
  claim has_names_of(result, rows[0]) and is_made_from(result, rows)

  first = rows.first() else panic("a run has a row")
  events = rows.filter_map(row => event_in(row)).sorted_by(event => event.at)
  length = rows.map(row => time_of(row)).max() else panic("a run has a row")
  Run {
    id,
    name: first.run,
    robot: first.robot,
    floor: first.floor,
    load: first.load,
    ending: rows.filter_map(row => ending_in(row)).first() else :cut_off,
    log: Log { events, length },
  }
}

fn count_unsearched(rows: [Row]) -> List<Unsearched> {
  claim result.sum(it => it.rows) == rows.count(row => row.entry is :other(_))

  var found = Map<Text, Unsearched>()
  for done, row in rows {
    invariant found.values().sum(it => it.rows) == rows[..done].count(it => it.entry is :other(_))

    :other(name) = row.entry else continue
    found.get_or_insert(unicode.fold_full(name), Unsearched { name, rows: 0 }).rows += 1
  }

  found.values()
}
