import random
import ./log_file { read_logs }
import ./samples { file_of }

// Each list has ways to spell one thing, which looks unlike the others.
const letters: List<List<Text>> = [
  ["a"],
  ["A"],
  ["u"],
  ["\u{fc}", "u\u{308}", "u\u{200b}\u{308}"],
  ["\u{1ec7}", "e\u{323}\u{302}", "e\u{302}\u{323}", "\u{ea}\u{323}"],
  ["\u{c5}", "\u{212b}", "A\u{30a}"],
]

const spaces: List<Text> = [" ", "  ", "\u{a0}", "\t", "\u{202f}", "\u{3000} ", " \u{200b} "]

const unseen: List<Text> = [
  "\u{200b}",
  "\u{200c}",
  "\u{200d}",
  "\u{2060}",
  "\u{ad}",
  "\u{200e}",
  "\u{fe0f}",
]

// `look` says which letters a name has and whether there's a space, however it's spelt.
data Drawn { look: (Int, Bool), spelling: Text }

fn one_of(edit rng: random.Rng, choices: [Text]) -> Text {
  choices[if rng.chance(0.6) { 0 } else { rng.below(choices.size) }]
}

fn draw_name(edit rng: random.Rng) -> Drawn {
  (letter, has_space) = (rng.below(letters.size), rng.chance(0.5))
  var parts: List<Text> = [one_of(edit rng, letters[letter]), "1"]
  if has_space { parts.insert(1, one_of(edit rng, spaces)) }
  if rng.chance(0.2) {
    parts.insert(rng.below(parts.size + 1), one_of(edit rng, unseen))
  }

  Drawn { look: (letter, has_space), spelling: parts.join("") }
}

test "in any column, each later spelling of a name is one fault, which names the first" (
  seed: u32,
) {
  var rng = random.new(seed), names = List<Drawn>()
  for _ in 0..rng.between(2, 12) { names.push(draw_name(edit rng)) }
  column = rng.below(4)
  text = file_of(List.filled_by(names.size, index => {
    var cells: List<Text> = ["R{index}", "K", "F", "L"]
    cells[column] = names[index].spelling
    "{cells.join(",")},1,turn"
  }))

  // Each has the line of a later spelling, and that of the first.
  var expected = List<(Int, Int)>()
  for index, name in names {
    first = names[..index].find_where(it => it.look == name.look) else continue
    if not names[..index].has(name) { expected.push((index + 2, first + 2)) }
  }

  contents = read_logs(text) catch refusal {
    expect refusal.count == expected.size
    for index, fault in refusal.faults {
      (line, first) = expected[index]
      expect fault.line == line and fault.message.contains("on line {first},")
    }

    return
  }

  expect expected == []
  read = contents.logbook.runs.map(run => [run.name, run.robot, run.floor, run.load][column])
  expect names.all(name => read.has(name.spelling))
}

test split_name {
  "C-3"                      => ("", "C-3")
  "2027-01-07_AMR7_trial141" => ("2027-01-07_AMR7_tr", "ial141")
  "倉庫の試験走行"           => ("倉", "庫の試験走行")
  "Zoe\u{301}e\u{301}-1412"  => ("Zoe\u{301}", "e\u{301}-1412")
}
