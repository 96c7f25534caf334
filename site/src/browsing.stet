// Which of the results the engineer is looking at.
import ./finder
import ./rules/matching { Verdict }
import ./rules/narrowing { Outcome }
import ./rules/pairing

pub var verdict = Verdict.matched

// The chip whose losses are listed, or none for those of every step.
var chosen_chip: Int? = none

pub live chosen_step = finder.sequence.chips.find_where(chip => chip.id == @chosen_chip)

pub live pairs = pairing.pair_up(finder.outcomes)

// The runs that have the chosen verdict, with those that got furthest first.
pub live listed: List<Outcome> = finder.outcomes
  .filter(it => it.verdict == @verdict and (@chosen_step is none or @chosen_step == it.depth))
  .sorted_by(it => -it.depth)

pub fn show(verdict: Verdict, step: Size? = none) {
  @verdict = verdict
  @chosen_chip = step.map(index => finder.sequence.chips[index].id)
}
