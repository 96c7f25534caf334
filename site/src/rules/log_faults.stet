// The faults that only show when a file's rows are compared. An empty cell already has a fault of
// its own, so it's never taken for a name here.
import unicode
import ./log_limits { max_events, max_facet_names, max_name_length, max_runs }
import ./log_rows { Fault, NameColumn, Row, over_limit, quoted }
import ./names { are_confusable, look_of }

pub spec fn is_spelt_one_way(rows: [Row], column: NameColumn) -> Bool {
  every a in rows {
    every b in rows { not are_confusable(a.name_in(column), b.name_in(column)) }
  }
}

// A line's faults are listed in the order that they're found here.
pub fn faults_between(rows: [Row]) -> List<Fault> {
  claim if result.is_empty() {
    every column in NameColumn.all { is_spelt_one_way(rows, column) }
  }

  var faults = List<Fault>()
  for column in NameColumn.all { faults += faults_in_names(rows, column) }
  for name, own in rows.group_by(row => row.run) {
    if not name.is_empty() { faults += faults_in_run(name, own) }
  }

  faults
}

// A name as it's spelt, and the line where it first appears. It's only ever blamed there.
data Spelling { name: Text, look: Text, line: Int }

fn faults_in_names(rows: [Row], column: NameColumn) -> List<Fault> {
  claim if result.is_empty() { is_spelt_one_way(rows, column) }

  spellings = spellings_in(rows, column)
  lookalikes(spellings, column) + too_many_names(spellings, column) + long_names(spellings, column)
}

fn spellings_in(rows: [Row], column: NameColumn) -> List<Spelling> {
  claim every it in result { it.look == look_of(it.name) }
  claim every row in rows {
    row.name_in(column) == "" or any it in result { it.name == row.name_in(column) }
  }

  var spellings = List<Spelling>(), seen = Set<Text>()
  for row in rows {
    invariant every name in seen {
      any it in spellings { it.name == name }
    }

    name = row.name_in(column)
    if name.is_empty() or seen.has(name) { continue }
    spellings.push(Spelling { name, look: look_of(name), line: row.line })
    seen.add(name)
  }

  spellings
}

fn lookalikes(spellings: [Spelling], column: NameColumn) -> List<Fault> {
  claim if result.is_empty() {
    every a in spellings {
      every b in spellings { a.look != b.look or a.name == b.name }
    }
  }

  var faults = List<Fault>(), first_with_look = Map<Text, Size>()
  for index, later in spellings {
    invariant if faults.is_empty() {
      every i in 0..index { first_with_look.get(spellings[i].look) == i }
    }

    first = first_with_look.get_or_insert(later.look, index)
    if first != index { faults.push(lookalike(later, spellings[first], column)) }
  }

  faults
}

fn lookalike(later: Spelling, first: Spelling, column: NameColumn) -> Fault {
  message = "The {column.name} {quoted(later.name)} looks the same as "
    + "{quoted(first.name)} on line {first.line}, "
    + "but its spaces, accents or invisible characters differ."

  Fault { line: later.line, message }
}

table most_names(column: NameColumn) -> Int? {
  :run            => max_runs
  :floor or :load => max_facet_names
  :robot          => none
}

// A later spelling of a name doesn't count as one more.
fn too_many_names(spellings: [Spelling], column: NameColumn) -> List<Fault> {
  most = most_names(column) else return []
  var looks = Set<Text>()
  for it in spellings {
    looks.add(it.look)
    if looks.size > most {
      return [over_limit(it.line, "{most.with_commas()} {column.name}s")]
    }
  }

  []
}

fn long_names(spellings: [Spelling], column: NameColumn) -> List<Fault> {
  spellings
    .filter(it => unicode.grapheme_count(it.name) > max_name_length)
    .map(it => over_limit(it.line, "{max_name_length} characters in a {column.name}'s name"))
}

fn faults_in_run(run: Str, rows: [Row]) -> List<Fault> {
  [NameColumn.robot, :floor, :load].flat_map(column => changed_names(run, rows, column))
    + rows_past_the_ending(run, rows)
    + too_many_events(rows)
}

// Another spelling of the same name is a lookalike, and not also a change.
fn changed_names(run: Str, rows: [Row], column: NameColumn) -> List<Fault> {
  first = rows.first_where(row => not row.name_in(column).is_empty()) else return []
  was = first.name_in(column)
  others = rows.filter(row => not row.name_in(column).is_empty() and row.name_in(column) != was)

  // Nearly every run's rows agree, and `look_of` is too slow to call for each run of a large file.
  if others.is_empty() { return [] }
  look = look_of(was)
  others.filter(row => look_of(row.name_in(column)) != look).map(row => {
    change = "from {quoted(was)} on line {first.line} to {quoted(row.name_in(column))}"
    Fault { line: row.line, message: "Run {quoted(run)} changes its {column.name} {change}." }
  })
}

// The rows that give the run another ending, or are timed after its first.
fn rows_past_the_ending(run: Str, rows: [Row]) -> List<Fault> {
  ending = rows.first_where(row => row.entry is :ending(_)) else return []
  var faults = List<Fault>()
  for row in rows {
    if row.entry is :ending(_) and row.line != ending.line {
      message = "Run {quoted(run)} already has an ending, on line {ending.line}."
      faults.push(Fault { line: row.line, message })
    } else if row.at is some(at) and ending.at is some(end) and at > end {
      message = "This row is timed after the ending of run {quoted(run)}, on line {ending.line}."
      faults.push(Fault { line: row.line, message })
    }
  }

  faults
}

fn too_many_events(rows: [Row]) -> List<Fault> {
  events = rows.filter(row => row.entry is :event(_))
  extra = events.get(max_events) else return []
  [over_limit(extra.line, "{max_events} searched events in a run")]
}
