// Reads the rows of a file of logs, and finds the faults that a row can have by itself.
import csv
import unicode
import ./log_limits { max_rows, max_time }
import ./runs { Ending, Kind, Milliseconds, ms_per_second }

pub const time_places = "with up to three places after the point, and only zeros after those"

pub table Column | label: Str {
  run            | "Run"
  robot          | "Robot"
  floor          | "Floor"
  load           | "Load"
  time           | "Time"
  event          | "Event"
}

pub type Entry = event(Kind) | ending(Ending) | other(name: Text)

// A row with an empty cell or a bad time is kept, so that the rest of it can still be checked.
pub data Row {
  line: Int,
  run: Text,
  robot: Text,
  floor: Text,
  load: Text,
  at: Milliseconds?,
  entry: Entry,
}

// The columns that hold names of the engineer's choosing.
pub type NameColumn = run | robot | floor | load

// It's empty if the cell was.
pub fn Row.name_in(self, column: NameColumn) -> Str {
  match column {
    :run => @run
    :robot => @robot
    :floor => @floor
    :load => @load
  }
}

// `line` is none if the whole file is to blame.
pub data Fault { line: Int? = none, message: Text }

pub data Sheet { rows: List<Row> = [], faults: List<Fault> = [] }

pub fn read_sheet(text: Str) -> Sheet {
  // The limit on a file's size is the only one on a row's.
  var reader = csv.line_reader_with(csv.Options {
    leniency: csv.Leniency { trim_around_quotes: true },
    max_row_bytes: 2 * text.size + 2,
  })

  var progress = Progress {}
  for line in unicode.trim(text).split('\n') {
    progress.take_in(reader.add_line(line), reader)
    if progress.is_over { return progress.sheet }
  }

  progress.take_in(reader.end(), reader)
  progress.sheet
}

// `places` has the position of each Column.
data Header { line: Int, width: Size, places: List<Size> }

type Progress {
  sheet: Sheet = Sheet {},
  header: Header? = none,
  row_count: Int = 0,
  is_over: Bool = false,
}

fn Progress.take_in(edit self, outcome: csv.LineResult, reader: csv.LineReader) {
  if outcome is :need_input { return }
  if outcome is :row and reader.row.all(cell => unicode.trim(cell).is_empty()) { return }
  if @header is none {
    if outcome is :invalid(kind) {
      @sheet.faults.push(broken(1, "{kind.message()}"))
    } else {
      @header = @sheet.read_header(reader.row, reader.line)
    }

    @is_over = @header is none
    return
  }

  header = copy @header else return
  @row_count += 1
  if @row_count > max_rows {
    @sheet.faults.push(over_limit(none, "{max_rows.with_commas()} rows under its header"))
    @is_over = true
  } else if outcome is :invalid(kind) {
    @sheet.faults.push(broken(reader.error_line() - header.line + 1, "{kind.message()}"))
  } else {
    @sheet.read_row(header, reader.row, reader.line - header.line + 1)
  }
}

fn Sheet.read_header(edit self, cells: [Text], line: Int) -> Header? {
  names = cells.map(cell => unicode.fold_full(unicode.trim(cell)))
  var places = List<Size>()
  for column in Column.all {
    place = names.find(column.name) else {
      @faults.push(Fault { line: 1, message: "The header has no {column.label} column." })
      continue
    }

    if names[place + 1..].has(column.name) {
      message = "The header has more than one {column.label} column."
      @faults.push(Fault { line: 1, message })
    }

    places.push(place)
  }

  if @faults.is_empty() { Header { line, width: cells.size, places } } else { none }
}

fn Sheet.read_row(edit self, header: Header, cells: [Text], line: Int) {
  if cells.size != header.width {
    found = cells.size.with_noun("cell", "cells")
    return @faults.push(broken(line, "the row has {found}, and the header has {header.width}"))
  }

  wanted = header.places.map(place => unicode.trim(cells[place]))
  for index, column in Column.all {
    if wanted[index].is_empty() {
      @faults.push(Fault { line, message: "The {column.label} cell is empty." })
    }
  }

  [run, robot, floor, load, time, event] = wanted else panic("there are six columns")
  at = read_time(time)
  if at is none and not time.is_empty() {
    rule = "seconds from 0 to {max_time.with_commas()}, {time_places}"
    @faults.push(Fault { line, message: "The time {quoted(time)} isn't {rule}." })
  }

  @rows.push(Row { line, run, robot, floor, load, at, entry: read_entry(event) })
}

// Reads the digits themselves, so that no time is rounded.
pub fn read_time(text: Str) -> Milliseconds? {
  claim if result is some(at) { at <= 86_400_000 }

  (whole, after_point) = text.cut('.')
  fraction = after_point else ""
  if whole.is_empty() and fraction.is_empty() { return none }
  seconds = if whole.is_empty() { 0 } else { try whole.parse_digits(10) }
  thousandths = 100 * (try digit_at(fraction, 0))
    + 10 * (try digit_at(fraction, 1))
    + (try digit_at(fraction, 2))
  if fraction.size > 3 and fraction.bytes[3..].any(digit => digit != '0') { return none }
  if (seconds, thousandths) > (max_time, 0) { return none }
  Milliseconds(seconds * ms_per_second + thousandths)
}

// A place that a fraction leaves out is a zero.
fn digit_at(fraction: Str, place: Size) -> Int? {
  if place < fraction.size { fraction[place].to_digit(10) } else { 0 }
}

// A time is never refused for having three places, and none of them is lost.
pub proof fn three_places_are_read(seconds: Size, thousandths: Size) {
  require thousandths < 1000 and 1000 * seconds + thousandths <= 86_400_000
  claim read_time("{seconds}.{thousandths.zero_pad(3)}") == some(1000 * seconds + thousandths)
}

fn read_entry(cell: Str) -> Entry {
  name = unicode.fold_full(cell)
  if Ending.all.first_where(it => it.word == name) is some(ending) { return :ending(ending) }
  kind = Kind.all.first_where(it => it.name == name or it.label.equals_no_case_ascii(name))
  if kind is some(known) { :event(known) } else { :other(cell) }
}

fn broken(line: Int, why: Str) -> Fault { Fault { line, message: "The CSV is broken: {why}." } }

pub fn over_limit(line: Int?, limit: Str) -> Fault {
  Fault { line, message: "A file may have at most {limit}." }
}

// A cell can be as long as the file, so only its beginning is shown.
pub fn shortened(cell: Str) -> Text {
  beginning = unicode.first_graphemes(cell.first_bytes(2000), 80)
  if beginning.size < cell.size { "{beginning}…" } else { beginning }
}

pub fn quoted(cell: Str) -> Text { "“{shortened(cell)}”" }
