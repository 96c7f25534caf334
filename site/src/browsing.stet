// Which of the results the engineer is looking at.
import ./finder
import ./rules/clues
import ./rules/matching { Verdict }
import ./rules/narrowing { Outcome }
import ./rules/pairing
import ./rules/runs { Kind }
import ./rules/steps { Step }

// The verdict whose runs are listed, or none for the table of all runs.
pub var verdict: Verdict? = :matched

// The chip whose losses are listed, or none for those of every step.
var chosen_chip: Int? = none

pub live chosen_step = finder.sequence.chips.find_where(chip => chip.id == @chosen_chip)

pub live pairs = pairing.pair_up(finder.outcomes)

pub live found_clues = clues.clues(finder.outcomes, @pairs, finder.steps)

// The kind of event to pick out in the lanes. It shows only while its clue is there to turn it off.
var chosen_clue: Kind? = none

pub live spotlight = if @verdict == :matched {
  @found_clues.first_where(clue => clue.kind == @chosen_clue)?.kind
} else {
  none
}

// The runs that have the chosen verdict, with those that got furthest first.
pub live listed: List<Outcome> = if @verdict is some(verdict) {
  narrowing.listed(finder.outcomes, verdict, @chosen_step)
} else {
  []
}

// The ids of the runs that are open for a closer look: one run, or a match and its twin.
var opened_ids: List<Int> = []
pub live opened = @opened_ids.filter_map(id => finder.outcomes.first_where(it => it.run.id == id))

pub fn open(ids: [Int]) { @opened_ids = ids }

pub fn close() { @opened_ids = [] }

pub fn show(verdict: Verdict?, step: Size? = none) {
  @verdict = verdict
  @chosen_chip = step.map(index => finder.sequence.chips[index].id)
}

// Begins another search, and lists its losses at any step.
pub fn start_over(steps: [Step]) {
  finder.use_steps(steps)
  @chosen_chip = none
}

pub fn toggle_spotlight(kind: Kind) {
  @chosen_clue = if @spotlight == kind { none } else { kind }
}
