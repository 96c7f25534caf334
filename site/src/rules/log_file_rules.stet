// What a file's rows mean, which `gather` is proved against.
part of log_file

spec fn logged_events(rows: [Row]) -> [Event] {
  rows.filter_map(row => {
    if row.entry is :event(kind) and row.at is some(at) { some(Event { at, kind }) } else { none }
  })
}

// Whether the run has the events of these rows and no others, and ends as they say.
spec fn is_made_from(run: Run, rows: [Row]) -> Bool {
  is_permutation(run.log.events, logged_events(rows))
    and (every row in rows { row.at is some(at) and at <= run.log.length })
    and (any row in rows { row.at == run.log.length })
    and match rows.first_where(row => row.entry is :ending(_)) {
      some(row) => row.entry == :ending(run.ending)
      none => run.ending == :cut_off
    }
}

spec fn has_names_of(run: Run, row: Row) -> Bool {
  run.name == row.run and run.robot == row.robot and run.floor == row.floor and run.load == row.load
}

// A run that's made from the rows that saving writes has the same log and ending.
pub proof fn saved_rows_read_back(run: Run, rows: [Row]) {
  require rows.size == saving.entries_of(run).size
  require every i, (at, entry) in saving.entries_of(run) {
    rows[i].at == at and rows[i].entry == entry
  }

  claim if run_from(0, rows) returns again { again.log == run.log and again.ending == run.ending }

  count = run.log.events.size
  prove rows[..count].filter_map(row => event_in(row)) == run.log.events
  prove rows[count..].filter_map(row => event_in(row)) == []
  prove rows == rows[..count] + rows[count..]
  prove rows.filter_map(row => event_in(row)) == run.log.events
  prove run.log.events.sorted_by(event => event.at) == run.log.events
  prove rows[rows.size - 1].at == run.log.length
  prove every row in rows { row.at is some(at) and at <= run.log.length }
  prove if run_from(0, rows) returns again { again.log.length == run.log.length }
  prove if run_from(0, rows) returns again { again.log.events == run.log.events }
  prove every i, row in rows {
    if row.entry is :ending(ending) { i == count and ending == run.ending }
  }
}

// Saving a run takes no more rows than it was made from, so saved logs are within that limit.
pub proof fn saving_adds_no_row(run: Run, rows: [Row]) {
  require is_made_from(run, rows)
  claim saving.entries_of(run).size <= rows.size

  only_events_are_logged(rows)
}

proof fn only_events_are_logged(rows: [Row]) {
  claim logged_events(rows).size <= rows.count(row => row.entry is :event(_))

  if rows.size > 0 { only_events_are_logged(rows[..rows.size - 1]) }
}
