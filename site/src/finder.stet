// What the engineer is searching for, and all that follows from it.
import ./rules/examples { Example }
import ./rules/narrowing
import ./rules/trials

pub live runs = trials.made_up_runs()
pub live steps = Example.stall.steps()

pub live outcomes = @runs.map(run => narrowing.judge(run, @steps))
