// A search as it's written in the page's address.
import ./narrowing { Facets }
import ./runs { Kind }
import ./sequence { max_steps }
import ./steps { Seconds, Step }
import ./trials { Floor, Load }

// The parameters of an address, whose values may be damaged. `only` has the ticked floors and
// loads.
pub type Link { steps: Text?, only: Text, pub readonly is_of_a_file: Bool }

// Of a file, a link keeps only that there was one.
pub fn Link.new(steps: [Step], facets: Facets, is_of_a_file: Bool) -> Link {
  only = if is_of_a_file { "" } else { write_facets(facets) }
  Link { steps: write_steps(steps), only, is_of_a_file }
}

pub fn Link.read(parameter: fn(Str) -> Text?) -> Link {
  Link {
    steps: parameter("steps"),
    only: parameter("only") else "",
    is_of_a_file: parameter("logs") is not none,
  }
}

// The part of an address that holds the link.
pub fn Link.query(self) -> Href {
  steps = @steps else ""
  if @is_of_a_file { return "?steps={steps}&logs=file" }
  if @only.is_empty() { "?steps={steps}" } else { "?steps={steps}&only={@only}" }
}

// This is none if the link has no steps, or they can't be read.
pub fn Link.linked_steps(self) -> List<Step>? { read_steps(try @steps) }

pub fn Link.are_steps_damaged(self) -> Bool { @steps is not none and @linked_steps() is none }

// This is none if they can't be read. A link to a file's search has nothing ticked.
pub fn Link.linked_facets(self) -> Facets? {
  if @is_of_a_file { Facets {} } else { read_facets(@only) }
}

// "turn-5_slip-3-obstacle_no-restart-12" has three steps, each with its kind, its seconds and then
// what it forbids in between.
pub fn write_steps(steps: [Step]) -> Text { steps.map(step => write_step(step)).join("_") }

fn write_step(step: Step) -> Text {
  forbidden = step.without.map(kind => "-{kind.name}").join("")
  "{if step.is_absent { "no-" } else { "" }}{step.kind.name}-{step.seconds}{forbidden}"
}

// Returns none if any of it can't be read, since part of a sequence would ask a different question.
pub fn read_steps(text: Str) -> List<Step>? {
  var steps = List<Step>()
  if text.is_empty() { return steps }
  for part in text.split('_') { steps.push(try read_step(part)) }
  if steps.size <= max_steps { steps } else { none }
}

fn read_step(text: Str) -> Step? {
  words = (text.strip_prefix("no-") else text).split('-').list()
  [name, seconds, ..] = words else return none
  forbidden = words[2..]
  if forbidden.any(word => Kind.from_name(word) is none) { return none }
  Step {
    kind: try Kind.from_name(name),
    is_absent: text.starts_with("no-"),
    seconds: try Seconds.of(try seconds.to_int()),
    without: Kind.all.filter(kind => forbidden.has(kind.name)),
  }
}

// An address names only the made-up trials' floors and loads.
fn write_facets(facets: Facets) -> Text {
  floors = Floor.all.filter(it => facets.floors.has(it.label)).map(it => "{it.name}")
  loads = Load.all.filter(it => facets.loads.has(it.label)).map(it => "{it.name}")
  (floors + loads).join("_")
}

// Returns none if any word is neither a floor nor a load.
fn read_facets(text: Str) -> Facets? {
  if text.is_empty() { return Facets {} }
  words = text.split('_').list()
  if words.any(word => Floor.from_name(word) is none and Load.from_name(word) is none) {
    return none
  }

  Facets {
    floors: Floor.all.filter(it => words.has(it.name)).map(it => "{it.label}"),
    loads: Load.all.filter(it => words.has(it.name)).map(it => "{it.label}"),
  }
}
