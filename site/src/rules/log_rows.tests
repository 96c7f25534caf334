const header = "Run,Robot,Floor,Load,Time,Event"

fn faults_in(lines: [Str]) -> List<(Int?, Text)> {
  read_sheet(lines.map(line => "{line}\n").join("")).faults.map(it => (it.line, it.message))
}

test read_time {
  "0"                         => 0
  "18"                        => 18_000
  "18.2"                      => 18_200
  "18.20"                     => 18_200
  "18.25"                     => 18_250
  "18.253"                    => 18_253
  "18.2530"                   => 18_253
  "18.003"                    => 18_003
  ".001"                      => 1
  "86399.999"                 => 86_399_999
  "86400.000"                 => 86_400_000
  "018.2000"                  => 18_200
  ".5"                        => 500
  "5."                        => 5000
  "86400.0"                   => 86_400_000
  "0000000000000000000000001" => 1000
}

test "a time that isn't whole milliseconds from 0 to 86,400 isn't read" {
  for text in [
    "18.2534", "18.2001", "18.2000000000000000001", "86400.001", "86400.1", "86401",
    "99999999999999999999999", "1.2x", "1.25x", "1.253x", "1.25é", "1.+25", "1.-25", "1. 25",
    "-1", "-0.5", "+1", "1e2", "1_0", "1,5", "1.2.0", "1.x", "1.é", "0:18", "18 s", ".", "", "NaN",
  ] {
    expect read_time(text) is none
  }
}

test "every time reads back from its digits" (seconds: u16, zeros: u8) {
  for (places, unit) in [(1, 100), (2, 10), (3, 1)] {
    for fraction in 0..1000 / unit {
      text = "{seconds}.{fraction.zero_pad(places)}{"0".repeat(zeros % 4)}"
      expect read_time(text) == Int(seconds) * 1000 + fraction * unit
    }
  }
}

test "columns come in any order, and other columns, spaces, case and a mark are ignored" {
  sheet = read_sheet(
    "\u{feff}\"EVENT\", time ,Note,load,Floor,note,robot,RUN\r\n"
      + " TIGHT turn ,\t1.5, \"a, \"\"b\"\"\" ,250 kg,\" Cold, dry \",,kit\u{a0},a-1\r\n"
  )

  entry = Entry.event(:turn)
  row = Row {
    line: 2,
    run: "a-1",
    robot: "kit",
    floor: "Cold, dry",
    load: "250 kg",
    at: 1500,
    entry,
  }

  expect sheet == Sheet { rows: [row] }
}

test "an event goes by its chip's name or its address's, and anything else isn't searched" {
  for kind in Kind.all {
    expect read_entry(kind.name) == :event(kind) and read_entry(kind.label) == :event(kind)
    expect read_entry(kind.label.upper_ascii()) == :event(kind)
  }

  expect ["Delivered", "RESCUED", "Cut Off"].map(it => read_entry(it))
    == [:ending(:delivered), :ending(:rescued), :ending(:cut_off)]
  for name in ["Obstacel", "no-stop", "cut_off"] { expect read_entry(name) == :other(name) }
}

test "blank lines and line breaks in a cell count as lines, from the header's" {
  sheet = read_sheet(
    "\n,,\n{header},Note\n\n  \r\n,,, ,,,\nA,K,F,L,1,turn,\"two\n\nlines\"\nA,K,F,L,2,turn,"
  )

  expect sheet.faults == [] and sheet.rows.map(row => row.line) == [5, 8]
}

test "each of the six columns has to be there once" {
  expect faults_in(["Run,Robot,run ,Load,Event", "A,K,A,L,turn"]) == [
    (1, "The header has more than one Run column."),
    (1, "The header has no Floor column."),
    (1, "The header has no Time column."),
  ]
}

test "each empty cell and bad time is a fault" {
  expect faults_in([header, "A, ,F,\"\",,turn", ",K,,L,18.2534,"]) == [
    (2, "The Robot cell is empty."),
    (2, "The Load cell is empty."),
    (2, "The Time cell is empty."),
    (3, "The Run cell is empty."),
    (3, "The Floor cell is empty."),
    (3, "The Event cell is empty."),
    (
      3,
      "The time “18.2534” isn't seconds from 0 to 86,400, "
        + "with up to three places after the point, and only zeros after those.",
    ),
  ]
}

test "broken CSV is a fault, and the rows after it are still read" {
  faults = faults_in([
    header,
    "A,K,F,L,1",
    "A,K,Cold, dry,L,1,turn",
    "A,K,\"F\"x,L,1,turn",
    "A,K,12\" grid,L,1,turn",
    "A,K,F,L,x,turn",
    "A,K,F,L,1,\"turn",
    "A,K,F,L,2,turn",
  ])

  expect faults.map(it => it.0) == [2, 3, 4, 5, 6, 7]
  expect faults[0].1 == "The CSV is broken: the row has 5 cells, and the header has 6."
  expect faults[5].1 == "The CSV is broken: a quote isn't closed."
  expect faults_in(["\"{header}", "A,K,F,L,1,turn"]) == [(1, faults[5].1)]
}

test "a note may be longer than a megabyte, and a long cell is cut short in a message" {
  long = "x".repeat(1_100_000)
  expect faults_in(["{header},Note", "A,K,F,L,1,turn,{long}"]) == []
  expect shortened(long) == "{"x".repeat(80)}…"
}

test "there may be 100,000 rows, not counting blank lines" {
  set_time_limit(120s)
  full = "{header}\n\n{"A,K,F,L,1,x\n".repeat(100_000)}"
  expect read_sheet(full).faults == []
  expect read_sheet("{full}A,K,F,L,1,x").faults
    == [Fault { message: "A file may have at most 100,000 rows under its header." }]
}
