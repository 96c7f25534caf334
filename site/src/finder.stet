// What the engineer is searching for, and all that follows from it.
import router
import extra/undo
import ./rules/examples { Example }
import ./rules/link { Link }
import ./rules/log_file { Contents }
import ./rules/narrowing { Facets }
import ./rules/runs { Kind, Logbook }
import ./rules/sequence { Sequence, toggled }
import ./rules/steps { Seconds, Step }
import ./rules/trials

// A file is `awaited` when the address says that its steps were asked of one, and none is open.
pub type Source = made_up | awaited | file(name: Text, contents: Contents)

// The page opens on the search in its address, if there is one.
pub var source: Source = if link_in_address().is_of_a_file { :awaited } else { :made_up }
pub var sequence = Sequence.of(link_in_address().linked_steps() else Example.stall.steps())
pub var facets = link_in_address().linked_facets() else Facets {}
pub var were_steps_damaged = link_in_address().are_steps_damaged()
pub var were_facets_damaged = link_in_address().linked_facets() is none

// How often the source has changed. What was typed or ticked for one's runs isn't kept for the
// next.
pub var source_count = 0

var history = undo.History<Sequence>.new()

// The sequence as it was before the present drag of a slider, which is all one change for Undo.
var before_slide: Sequence? = none

pub live can_undo = @history.can_undo() or @before_slide is some(before) and before != @sequence
pub live can_redo = @history.can_redo()

pub live has_logs = @source is not :awaited

pub live logbook = match @source {
  :made_up => trials.made_up_logbook()
  :awaited => Logbook {}
  :file(_, contents) => contents.logbook
}

pub live steps = @sequence.steps()
pub live all_outcomes = @logbook.runs.map(run => narrowing.judge(run, @steps))

// The runs that the facets let through.
pub live outcomes = @facets.narrow(@all_outcomes)

pub fn link_in_address() -> Link { Link.read(name => router.query(name)) }

pub fn use_source(take source: Source) {
  @source = source
  @source_count += 1
  clear_facets()
}

fn change(make_change: fn(edit Sequence)) {
  end_slide()
  @history.change(edit @sequence, make_change)
}

pub fn use_steps(steps: [Step]) {
  if steps != @steps { change(it => it.start_over(steps)) }
}

pub fn add(kind: Kind) { change(it => it.add(Step { kind })) }

pub fn remove(id: Int) { change(it => it.remove(id)) }

pub fn alter(id: Int, make_change: fn(edit Step)) { change(it => it.alter(id, make_change)) }

pub fn move(id: Int, to: Size) { change(it => it.move(id, to)) }

pub fn slide(id: Int, seconds: Seconds) {
  if @before_slide is none { @before_slide = @sequence }
  @sequence.alter(id, step => step.seconds = seconds)
}

pub fn end_slide() {
  before = @before_slide.take() else return
  if before != @sequence { @history.record(before) }
}

pub fn undo() {
  end_slide()
  @history.undo(edit @sequence)
}

pub fn redo() {
  end_slide()
  @history.redo(edit @sequence)
}

pub fn toggle_floor(floor: Text) {
  @facets.floors = toggled(@facets.floors, floor, @logbook.floors)
}

pub fn toggle_load(load: Text) { @facets.loads = toggled(@facets.loads, load, @logbook.loads) }

pub fn clear_facets() { @facets = Facets {} }
