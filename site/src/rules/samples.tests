// Short ways to write logs and steps in tests.
import ./runs { Event, Kind, Log }
import ./steps { Seconds, Step }

// Reads a log such as "turn 10, slip 25, end 90", whose times are in tenths of a second.
pub fn log_of(text: Str) -> Log {
  var events = List<Event>()
  for entry in text.split(',') {
    [name, time] = entry.words().list() else panic("an entry is a name and a time")
    at = Size(time.to_int() else panic("a time is a number"))
    if name == "end" { return Log { events, length: at } }
    events.push(Event { at, kind: Kind.from_name(name) else panic("there's no such kind") })
  }

  panic("a log has an end")
}

pub fn event(kind: Kind, within: Seconds = 5, without: [Kind] = []) -> Step {
  Step { kind, seconds: within, without }
}

pub fn no(kind: Kind, seconds: Seconds) -> Step { Step { kind, is_absent: true, seconds } }
