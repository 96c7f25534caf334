import ./runs { Kind }
import ./samples { faulty_file, file_of, log_of, sample_file }

fn faults_in(text: Str) -> List<(Int?, Text)> {
  _ = read_logs(text) catch refusal { return refusal.faults.map(it => (it.line, it.message)) }
  []
}

test "interleaved rows are gathered into runs, in the order that those first appear" {
  Contents { logbook, unsearched } = read_logs(sample_file())
  expect logbook.runs.map(run => "{run.name} {run.robot} {run.floor} {run.load} {run.ending.name}")
    == [
      "A-1 Kit Mezzanine 250 kg rescued",
      "B-2 Lux Mezzanine 250 kg delivered",
      "C-3 Kit Cold store Empty cut_off",
    ]
  expect logbook.runs.map(run => run.log) == [
    log_of("turn 10_000, slip 13_000, stop 18_000, end 60_000"),
    log_of("turn 4000, slip 5500, end 40_000"),
    log_of("turn 2000, slip 3000, end 6900"),
  ]
  expect logbook.floors == ["Mezzanine", "Cold store"] and logbook.loads == ["250 kg", "Empty"]
  expect unsearched == [Unsearched { name: "battery", rows: 1 }]
}

test "case matters in a name of the engineer's choosing, but not in an event's" {
  contents = read_logs(file_of(["a,K,F,L,1,Überlast", "A,K,f,l,1,x", "a,K,F,L,2,ÜBERLAST"]))
  expect contents.logbook.runs.map(run => run.name) == ["a", "A"]
  expect contents.logbook.floors == ["F", "f"] and contents.logbook.loads == ["L", "l"]
  expect contents.unsearched.map(it => (it.name, it.rows)) == [("Überlast", 2), ("x", 1)]
}

test "a row may share its time with the ending, on either side of it" {
  runs = read_logs(file_of(["A,K,F,L,5,stop", "A,K,F,L,5,rescued", "A,K,F,L,5,help"])).logbook.runs
  expect runs.map(run => run.log) == [log_of("stop 5000, help 5000, end 5000")]
}

test "every fault is listed, by its line" {
  expect faults_in(faulty_file()) == [
    (6, "Run “B-2” changes its floor from “Mezzanine” on line 3 to “Dock”."),
    (12, "This row is timed after the ending of run “B-2”, on line 7."),
  ]
}

test "a late row is to blame even if the ending is further down, and so is a second ending" {
  rows: List<Text> = ["A,K,F,L,9,x", "A,K,F,L,5,cut off", "A,K,F,L,5,cut off", "A,J,F,M,1,turn"]
  expect faults_in(file_of(rows)) == [
    (2, "This row is timed after the ending of run “A”, on line 3."),
    (4, "Run “A” already has an ending, on line 3."),
    (5, "Run “A” changes its robot from “K” on line 2 to “J”."),
    (5, "Run “A” changes its load from “L” on line 2 to “M”."),
  ]
}

test "a row that's a millisecond after the ending is late" {
  expect faults_in(file_of(["A,K,F,L,5.001,rescued", "A,K,F,L,5.0010,x", "A,K,F,L,5.002,x"]))
    == [(4, "This row is timed after the ending of run “A”, on line 2.")]
}

test "another spelling is one fault, and not also a change of floor or one floor too many" {
  floors = List.filled_by(20, i => "{i},K,Bay {i},L,1,turn")
  expect faults_in(file_of(floors + List.filled(2, "1,K,Bay\u{a0}1,L,2,slip"))) == [
    (
      22,
      "The floor “Bay\u{a0}1” looks the same as “Bay 1” on line 3, "
        + "but its spaces, accents or invisible characters differ.",
    ),
  ]
}

test "an invisible character doesn't hide the space around a cell" {
  expect faults_in(file_of(["A,K,F,L,1,turn", "A \u{200b},K,F,L,2,slip"])).map(it => it.0) == [3]
}

test "letters that only resemble each other tell names apart, and so does a column" {
  rows: List<Text> = ["A,K 1,F,L,1,turn", "\u{410},K 1,F,K\u{a0}1,1,turn"]
  expect read_logs(file_of(rows)).logbook.runs.size == 2
}

test "an empty cell is one fault, and isn't taken for a name" {
  rows: List<Text> = ["A,,F,L,1,turn", "A,K,F,L,2,turn", ",K,F,L,1,turn", ",J,F,L,1,turn"]
  expect faults_in(file_of(rows)).map(it => it.0) == [2, 4, 5]
}

test "only the first ten faults are kept, whichever check found them" {
  text = file_of(["A,K,F,L,9,x", "A,K,F,L,5,rescued"] + List.filled(11, "B,K,F,L,x,turn"))
  expect faults_in(text).map(it => it.0) == [2, 4, 5, 6, 7, 8, 9, 10, 11, 12]
  expect read_logs(text) fails Refusal { count: 12, .. }
}

test "a file needs a run" {
  for text in ["", "\u{feff}\n", file_of([])] {
    expect faults_in(text) == [(none, "The file has no runs.")]
  }
}

// Checks that a file may have this many of these rows, and that one more is refused.
fn check_limit(most: Size, limit: Str, row: fn(Int) -> Text) {
  expect faults_in(file_of(List.filled_by(most, i => row(i)))) == []
  expect faults_in(file_of(List.filled_by(most + 2, i => row(i))))
    == [(most + 2, "A file may have at most {limit}.")]
}

test "each limit can be reached, and is named once when it's passed" {
  check_limit(2000, "2,000 runs", i => "{i},K{i},F,L,1,turn")
  check_limit(500, "500 searched events in a run", _ => "A,K,F,L,1,turn")
  check_limit(20, "20 floors", i => "{i},K,{i},L,1,turn")
  check_limit(20, "20 loads", i => "{i},K,F,{i},1,turn")
  others: List<Text> =
    List.filled(500, "A,K,F,L,1,turn") + ["A,K,F,L,1,battery", "A,K,F,L,1,delivered"]
  expect faults_in(file_of(others)) == []
}

test "a name may have 40 characters, however many bytes they take" {
  letter = each("x", "倉", "🤖", "e\u{301}")
  for place, noun in ["run", "robot", "floor", "load"] {
    for length in [40, 41] {
      names = List.filled_by(4, i => letter.repeat(if i == place { length } else { 1 }))
      faults = faults_in(file_of(List.filled(2, "{names.join(",")},1,turn")))
      limit = "A file may have at most 40 characters in a {noun}'s name."
      expect faults == if length == 40 { [] } else { [(2, limit)] }
    }
  }
}

// With so few runs and times, rows often share them.
type DrawnRun = a | b | c
type DrawnTime = Int where 0 <= it <= 4
type DrawnEntry = event(Kind) | ending(Ending) | battery
data DrawnRow { run: DrawnRun, at: DrawnTime, entry: DrawnEntry }

test "a file gives the runs that a plain reading of its rows does, or is refused" (
  rows: List<DrawnRow>,
) {
  text = file_of(rows.map(row => {
    name = match row.entry {
      :event(kind) => kind.label
      :ending(ending) => ending.word
      :battery => "battery"
    }

    "{row.run.name},K,F,L,0.00{row.at},{name}"
  }))

  is_faulty = rows.is_empty() or rows.any(end => {
    own = rows.filter(row => row.run == end.run)
    end.entry is :ending(_)
      and (own.count(row => row.entry is :ending(_)) > 1 or own.any(row => row.at > end.at))
  })

  if is_faulty {
    expect read_logs(text) fails Refusal { .. }
    return
  }

  contents = read_logs(text)
  order = DrawnRun.all
    .filter(run => rows.any(row => row.run == run))
    .sorted_by(run => rows.find_where(row => row.run == run) else 0)
  expect contents.logbook.runs.map(run => run.name) == order.map(run => "{run.name}")
  expect contents.unsearched.sum(it => it.rows) == rows.count(row => row.entry == :battery)
  for index, run in contents.logbook.runs {
    var events = List<Event>(), length = 0, ending = Ending.cut_off
    for at in 0..=4 {
      for row in rows.filter(row => row.run == order[index] and row.at == at) {
        length = at
        if row.entry is :event(kind) { events.push(Event { at, kind }) }
        if row.entry is :ending(it) { ending = it }
      }
    }

    expect run.log == Log { events, length } and run.ending == ending
  }
}

test "a file may have 50 MB, and only logs that were saved may have a little more" {
  too_large = Refusal.of("A file may have at most 50 MB.")
  runs = read_file(sample_file(), 50_000_000).logbook.runs
  expect read_file(saving.write_logs(runs), 50_000_001).logbook.runs == runs
  for text in [sample_file(), faulty_file()] {
    _ = read_file(text, 50_000_001) catch refusal {
      expect refusal == too_large
      continue
    }

    panic("it's too large")
  }

  expect check_size(51_000_000) succeeds
  expect check_size(51_000_001) fails Refusal { .. }
}
