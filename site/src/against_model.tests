// Compares all the figures and lists that the page shows for the 600 trials with the slow model's.
// The other page tests have their counts written out, and this is what those counts rest on.
import random
import test_tabs { css, open_tab }
import ./page_helpers { counts, download }
import ./rules/examples { Example }
import ./rules/generated { common_kinds, sequence_of }
import ./rules/link
import ./rules/matching { Verdict }
import ./rules/model { Case }
import ./rules/steps { Step }
import ./rules/trials { Floor, Load, made_up_runs }

with test_tabs

fn count_with(cases: [Case], verdict: Verdict) -> Int {
  cases.count(it => it.judgment.verdict == verdict)
}

fn share(cases: [Case]) -> Text { "{count_with(cases, :matched)} of {cases.size}" }

fn losses(cases: [Case], step_count: Int) -> List<Text> {
  var found = List<Text>()
  for index in 0..step_count {
    fallen = cases.filter(it => it.judgment.depth == index)
    (ruled_out, undecided) = (count_with(fallen, :ruled_out), count_with(fallen, :undecided))
    if ruled_out > 0 { found.push("{ruled_out} ruled out") }
    if undecided > 0 { found.push("{undecided} too soon to tell") }
  }

  found
}

// A long list draws only the rows that are in view, so this compares those.
fn begins(drawn: [Text], all: [Text]) -> Bool {
  min(all.size, 8) <= drawn.size <= all.size and drawn == all[..drawn.size]
}

fn check_page(steps: [Step], floors: [Floor], loads: [Load]) {
  only = (floors.map(it => "{it.name}") + loads.map(it => "{it.name}")).join("_")
  tab = open_tab("/?steps={link.write_steps(steps)}&only={only}")

  // The window has to be tall enough for eight rows to be drawn under the tallest steps.
  tab.resize(1280, 900)

  all = made_up_runs().map(run => model.case_of(run, steps))
  on_floors =
    all.filter(it => floors.is_empty() or floors.any(floor => floor.label == it.run.floor))
  with_loads = all.filter(it => loads.is_empty() or loads.any(load => load.label == it.run.load))
  cases = on_floors.filter(it => loads.is_empty() or loads.any(load => load.label == it.run.load))
  expect tab.texts(css(".floors .share"))
    == Floor.all.map(floor => share(with_loads.filter(it => it.run.floor == floor.label)))
  expect tab.texts(css(".loads .share"))
    == Load.all.map(load => share(on_floors.filter(it => it.run.load == load.label)))

  expect counts(tab)
    == List.filled_by(steps.size + 1, depth => "{cases.count(it => it.judgment.depth >= depth)}")
  expect tab.texts(css(".losses > *")) == losses(cases, steps.size)
  expect tab.texts(css("[role=tab] .badge"))
    == Verdict.all.map(verdict => "{count_with(cases, verdict)}") + ["{cases.size}"]

  pairs = model.pairs(cases)
  ids = pairs.flat_map(((matched, twin)) => {
    if twin is some(it) { ["#{matched.run.id}", "#{it.run.id}"] } else { ["#{matched.run.id}"] }
  })

  expect begins(tab.texts(css(".matches .id")), ids)
  if not pairs.is_empty() {
    alike = cases.count(it => model.could_be_twin(it))
    if alike == 0 {
      expect tab.count(css(".alike")) == 0 and tab.count(css(".no-twin")) == 1
    } else {
      expect tab.texts(css(".alike")) == ["the closest {min(pairs.size, alike)} of {alike}"]
    }
  }

  clues = model.clues(pairs, steps)
  expect tab.texts(css(".clue strong")) == clues.map(it => "{it.kind.label}")
  expect tab.texts(css(".clue .words")) == clues.flat_map(it => [
    "{it.in_matches} of {it.pairs} matches",
    "{it.in_twins} of {it.pairs} beside them",
  ])

  for (position, verdict) in [(2, Verdict.undecided), (3, Verdict.ruled_out)] {
    tab.click(css("[role=tab]:nth-child({position})"))
    fallen = cases.filter(it => it.judgment.verdict == verdict).sorted_by(it => -it.judgment.depth)
    expect begins(tab.texts(css(".misses .id")), fallen.map(it => "#{it.run.id}"))
  }

  tab.click("All runs {cases.size}")
  lines = download(tab, "Save as CSV").text().lines()
  saved = lines[1..].map(line => line.split(',').list()[..7].join(","))
  expect saved == cases.map(it => {
    run = it.run
    verdict = ["Matched", "Too soon to tell", "Ruled out"][Int(it.judgment.verdict)]
    facts = "{run.robot},{run.floor},{run.load},{run.ending.label}"
    "{run.id},{facts},{verdict},{it.judgment.depth}"
  })
}

test "each example shows what the model finds" {
  set_time_limit(120s)
  check_page(each(Example.all).steps(), [], [])
}

test "so does the brief's question, on the floors and loads that other tests tick" {
  set_time_limit(120s)
  ticked: List<List<Floor>> = [[:epoxy, :steel], [:epoxy], [:rubber]]
  check_page(Example.stall.steps(), each(ticked), [:heavy])
}

test "so do generated sequences and facets" {
  set_time_limit(120s)
  var rng = random.new(each(0..10))
  steps = sequence_of(edit rng, common_kinds, 30)
  floors = rng.sample(Floor.all, rng.below(4))
  check_page(steps, floors, rng.sample(Load.all, rng.below(3)))
}
