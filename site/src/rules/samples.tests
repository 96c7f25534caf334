// Short ways to write logs, steps and files in tests.
import ./runs { Ending, Event, Kind, Log, Milliseconds, Run }
import ./steps { Seconds, Step }

// Reads a log such as "turn 1000, slip 2500, end 12_000". Its times are in milliseconds, and its
// last entry gives its length.
pub fn log_of(text: Str) -> Log {
  entries = entries_in(text)
  events = entries[..entries.size - 1].map(((name, at)) => {
    Event { at, kind: Kind.from_name(name) else panic("there's no such kind") }
  })

  Log { events, length: entries[entries.size - 1].1 }
}

// Reads a run in the same way, but with its ending in place of "end": "delivered", "rescued" or
// "cut_off".
pub fn run_of(id: Int, text: Str, floor: Str = "Epoxy", load: Str = "Heavy") -> Run {
  entries = entries_in(text)
  ending = Ending.from_name(entries[entries.size - 1].0) else panic("a run has an ending")
  Run { id, name: "#{id}", robot: "Ada", floor, load, ending, log: log_of(text) }
}

fn entries_in(text: Str) -> List<(Text, Milliseconds)> {
  text.split(',').list().map(entry => {
    [name, time] = entry.words().list() else panic("an entry is a name and a time")
    ("{name}", Milliseconds(time.replace("_", "").to_int() else panic("a time is a number")))
  })
}

pub fn event(kind: Kind, within: Seconds = 5, without: [Kind] = []) -> Step {
  Step { kind, seconds: within, without }
}

pub fn no(kind: Kind, seconds: Seconds) -> Step { Step { kind, is_absent: true, seconds } }

// The sequence in SPEC.md. It allows an obstacle before the slip, which the page's opening example
// doesn't.
pub fn turn_slip_stop() -> List<Step> {
  [event(:turn), event(:slip, within: 3), event(:stop, within: 5, without: [:obstacle])]
}

// A file with its rows out of order, and a column and an event that aren't searched. In the opening
// example A-1 matches, B-2 is its twin, and C-3 is too soon to tell.
pub const sample_lines: List<Text> = [
  "Run,Robot,Floor,Load,Time,Event,Note",
  "A-1,Kit,Mezzanine,250 kg,10,Tight turn,",
  "B-2,Lux,Mezzanine,250 kg,4,TURN,",
  "A-1,Kit,Mezzanine,250 kg,18,stop,\"left wheel, again\"",
  "A-1,Kit,Mezzanine,250 kg,13,slip,",
  "B-2,Lux,Mezzanine,250 kg,5.5,slip,",
  "B-2,Lux,Mezzanine,250 kg,40,delivered,",
  "A-1,Kit,Mezzanine,250 kg,60,rescued,",
  "C-3,Kit,Cold store,Empty,2,turn,",
  "C-3,Kit,Cold store,Empty,3,slip,",
  "C-3,Kit,Cold store,Empty,6.9,battery,",
]

pub fn sample_file() -> Text { "{sample_lines.join("\n")}\n" }

// The same, with faults on lines 6 and 12. Line 4's time has two places, and is fine.
pub fn faulty_file() -> Text {
  sample_file().replace(",18,", ",18.25,").replace("Mezzanine,250 kg,5.5", "Dock,250 kg,5.5")
    + "B-2,Lux,Mezzanine,250 kg,40.1,stop,\n"
}

// Three runs with the same names and verdicts, timed to the millisecond.
pub fn millisecond_file() -> Text {
  file_of([
    "A-1,Kit,Mezzanine,250 kg,10.012,turn",
    "A-1,Kit,Mezzanine,250 kg,12.231,slip",
    "A-1,Kit,Mezzanine,250 kg,15.68,stop",
    "A-1,Kit,Mezzanine,250 kg,59.971,rescued",
    "B-2,Lux,Mezzanine,250 kg,4.003,turn",
    "B-2,Lux,Mezzanine,250 kg,5.508,slip",
    "B-2,Lux,Mezzanine,250 kg,7.79,obstacle",
    "B-2,Lux,Mezzanine,250 kg,40.25,delivered",
    "C-3,Kit,Cold store,Empty,2.104,turn",
    "C-3,Kit,Cold store,Empty,3.3,slip",
    "C-3,Kit,Cold store,Empty,6.017,battery",
  ])
}

// A file with just the six columns, in their usual order.
pub fn file_of(rows: [Text]) -> Text { "Run,Robot,Floor,Load,Time,Event\n{rows.join("\n")}\n" }

// One run's rows for such a file. Each entry is a row's time and event, as in "10.5,slip".
pub fn rows_of(
  run: Str,
  entries: [Text],
  robot: Str = "Kit",
  floor: Str = "Epoxy",
  load: Str = "Heavy",
) -> List<Text> {
  entries.map(entry => "{run},{robot},{floor},{load},{entry}")
}
