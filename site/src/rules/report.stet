// A line for each run, for the table of all runs and the file that it saves.
import csv
import fields
import ./narrowing { Outcome }
import ./steps { Step }
import ./wording

pub data Line {
  id: Int,
  run: Text,
  robot: Text,
  floor: Text,
  load: Text,
  ending: Text,
  verdict: Text,
  steps: Int,
  why: Text,
}

pub Line is fields.Fields

pub fn line_for(outcome: Outcome, steps: [Step]) -> Line {
  run = outcome.run
  Line {
    id: run.id,
    run: run.name,
    robot: run.robot,
    floor: run.floor,
    load: run.load,
    ending: run.ending.label,
    verdict: wording.verdict_name(outcome.verdict),
    steps: outcome.depth,
    why: wording.reason(outcome, steps, outcome.attempt),
  }
}

// A made-up run goes by its bare number.
pub fn to_csv(lines: [Line], are_made_up: Bool) -> Text {
  var writer = csv.Writer.for_people(',')
  writer.write_row(["Run", "Robot", "Floor", "Load", "Ending", "Verdict", "Steps passed", "Why"])
  for it in lines {
    writer.write_row([
      if are_made_up { "{it.id}" } else { it.run },
      it.robot,
      it.floor,
      it.load,
      it.ending,
      it.verdict,
      "{it.steps}",
      it.why,
    ])
  }

  writer.take_text()
}
