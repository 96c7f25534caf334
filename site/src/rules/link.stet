// A search as it's written in the page's address. "turn-5_slip-3-obstacle_no-restart-12" has three
// steps, each with its kind, its seconds and then what it forbids in between.
import ./narrowing { Facets }
import ./runs { Kind }
import ./sequence { max_steps }
import ./steps { Seconds, Step }
import ./trials { Floor, Load }

pub fn write_steps(steps: [Step]) -> Text { steps.map(step => write_step(step)).join("_") }

fn write_step(step: Step) -> Text {
  forbidden = step.without.map(kind => "-{kind.name}").join("")
  "{if step.is_absent { "no-" } else { "" }}{step.kind.name}-{step.seconds}{forbidden}"
}

// Returns none if any of it can't be read, since part of a sequence would ask a different question.
pub fn read_steps(text: Str) -> List<Step>? {
  var steps = List<Step>()
  if text.is_empty() { return steps }
  for part in text.split('_') { steps.push(try read_step(part)) }
  if steps.size <= max_steps { steps } else { none }
}

fn read_step(text: Str) -> Step? {
  words = (text.strip_prefix("no-") else text).split('-').list()
  [name, seconds, ..] = words else return none
  forbidden = words[2..]
  if forbidden.any(word => Kind.from_name(word) is none) { return none }
  Step {
    kind: try Kind.from_name(name),
    is_absent: text.starts_with("no-"),
    seconds: try Seconds.of(try seconds.to_int()),
    without: Kind.all.filter(kind => forbidden.has(kind.name)),
  }
}

// An address names only the made-up trials' floors and loads.
pub fn write_facets(facets: Facets) -> Text {
  floors = Floor.all.filter(it => facets.floors.has(it.label)).map(it => "{it.name}")
  loads = Load.all.filter(it => facets.loads.has(it.label)).map(it => "{it.name}")
  (floors + loads).join("_")
}

// Returns none if any word is neither a floor nor a load.
pub fn read_facets(text: Str) -> Facets? {
  if text.is_empty() { return Facets {} }
  words = text.split('_').list()
  if words.any(word => Floor.from_name(word) is none and Load.from_name(word) is none) {
    return none
  }

  Facets {
    floors: Floor.all.filter(it => words.has(it.name)).map(it => "{it.label}"),
    loads: Load.all.filter(it => words.has(it.name)).map(it => "{it.label}"),
  }
}
