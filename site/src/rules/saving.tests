import random
import unicode
import ./generated { crowded_run }
import ./log_file { read_logs }
import ./samples { file_of, sample_file }
import ./trials { made_up_runs }

// A search sees all of a run but its id, and the order of the runs.
fn reads_back(runs: [Run]) -> Bool {
  contents = read_logs(marked(write_logs(runs)))
  renumbered = List.filled_by(runs.size, id => Run { ..runs[id], id })
  contents.logbook.runs == renumbered and contents.unsearched.is_empty()
}

test "each run is written in order, and a cut-off log keeps its length without its other events" {
  expect write_logs(read_logs(sample_file()).logbook.runs) == file_of([
    "A-1,Kit,Mezzanine,250 kg,10,turn",
    "A-1,Kit,Mezzanine,250 kg,13,slip",
    "A-1,Kit,Mezzanine,250 kg,18,stop",
    "A-1,Kit,Mezzanine,250 kg,60,rescued",
    "B-2,Lux,Mezzanine,250 kg,4,turn",
    "B-2,Lux,Mezzanine,250 kg,5.5,slip",
    "B-2,Lux,Mezzanine,250 kg,40,delivered",
    "C-3,Kit,Cold store,Empty,2,turn",
    "C-3,Kit,Cold store,Empty,3,slip",
    "C-3,Kit,Cold store,Empty,6.9,cut off",
  ])
}

test "the made-up trials read back as they were" { expect reads_back(made_up_runs()) }

test "so do runs that are full of ties, or have no events" (seed: u32) {
  var rng = random.new(seed)
  var runs = List<Run>()
  for id in 0..10 { runs.push(crowded_run(edit rng, id: id)) }
  expect reads_back(runs)
}

fn runs_named(names: [Text]) -> List<Run> {
  run = made_up_runs()[0]
  names.map(name => Run { ..run, name, robot: name, floor: name, load: name })
}

test "so do names that mean something to CSV or to a spreadsheet" {
  names: List<Text> = [
    "=1+1", "'=1+1", "-5", "007", "a,b", "a, \"b\" ,c", "\"", "a\nb", "a\r\nc", "a\rd", "a\n\ne",
    "倉庫",
  ]
  expect reads_back(runs_named(names))
}

test "so does any other name that a file could have" (drawn: Text) {
  name = unicode.trim(unicode.first_graphemes(drawn, 40))
  if not name.is_empty() { expect reads_back(runs_named([name])) }
}

test "saving adds no row to a file whose runs have no endings" {
  text = file_of(["A,K,F,L,1,turn", "B,K,F,L,0,turn", "B,K,F,L,86400,slip"])
  expect write_logs(read_logs(text).logbook.runs) == text
}

expect marked("Kit") == "Kit" and marked("Zoë") == "\u{feff}Zoë"
