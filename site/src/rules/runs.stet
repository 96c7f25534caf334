// A trial run, and the log of events that its robot kept.

// Times are whole milliseconds, so that no limit depends on how a fraction is rounded.
pub type Milliseconds = Size

pub const ms_per_second = 1000
pub const ms_per_tenth = 100

pub table Kind | label: Str {
  turn         | "Tight turn"
  ramp         | "Ramp"
  shift        | "Load shift"
  slip         | "Wheel slip"
  traction     | "Traction control"
  obstacle     | "Obstacle seen"
  stop         | "Stop"
  restart      | "Restart"
  dropout      | "Signal loss"
  reconnect    | "Reconnection"
  help         | "Call for help"
  dock         | "Docking"
}

// `word` is what a file of logs calls it.
pub table Ending | label: Str    | word: Str {
  delivered      | "Delivered"   | "delivered"
  rescued        | "Rescued"     | "rescued"
  cut_off        | "Log cut off" | "cut off"
}

pub data Event { at: Milliseconds, kind: Kind }

// All that happened from the start of a run up to and including the time `length`. Nothing is known
// about what came later. Events that share a time happened in the order that they're listed.
pub data Log { events: List<Event>, length: Milliseconds } where is_in_order(events, length)

fn is_in_order(events: [Event], length: Milliseconds) -> Bool {
  claim result == every later, event in events {
    event.at <= length and every earlier in 0..later { events[earlier].at <= event.at }
  }

  var latest = 0
  for event in events {
    if event.at < latest or event.at > length { return false }
    latest = event.at
  }

  true
}

// A place in a log is the index of an event, or else `start`, which comes before them all.
pub const start = -1

pub spec fn Log.has_place(self, place: Int) -> Bool { start <= place < @events.size }

pub fn Log.time_at(self, place: Int) -> Milliseconds {
  require start <= place < @events.size

  if place == start { 0 } else { @events[place].at }
}

pub data Run {
  key id: Int,
  name: Text,
  robot: Text,
  floor: Text,
  load: Text,
  ending: Ending,
  log: Log,
}

// All the runs that can be searched, with their floors and loads in the order of the facets.
pub data Logbook { runs: List<Run> = [], floors: List<Text> = [], loads: List<Text> = [] }
