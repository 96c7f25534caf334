// The panel of runs that the search found.
import widgets/tabs
import ../browsing
import ../finder
import ../rules/matching { Verdict }
import ../rules/wording
import ./matches { Matches }
import ./misses { Misses }
import ./run_table { RunTable }

const choices: List<Verdict?> = [:matched, :undecided, :ruled_out, none]

pub view Results() {
  live has_long_names = finder.logbook.runs.any(run => {
    run.name.char_count() > 6 or run.floor.char_count() + run.load.char_count() > 16
  })

  <section
    class="panel results"
    class.long-names={@has_long_names}
    class.awaiting={not finder.has_logs}
    aria-label="Results"
  >
    if not finder.has_logs {
      <p class="empty">
        "These steps were asked of a file, which a link doesn't keep. Open the file again, or "
        "choose the made-up trials."
      </p>
    } else if finder.steps.is_empty() {
      <p class="empty">
        "Add a step, or pick one of the examples, and the runs will line up here."
      </p>
    } else {
      <p class="sentence">{wording.sentence(finder.steps)}</p>
      <VerdictTabs/>
      <tabs.Panel id="verdicts">
        match browsing.verdict {
          some(:matched) => <Matches/>
          some(_) => <Misses/>
          none => <RunTable key={finder.source_count}/>
        }
      </tabs.Panel>
    }
  </section>
}

view VerdictTabs() {
  <tabs.Tabs
    id="verdicts"
    aria-label="Verdict"
    items={choices}
    selected={browsing.verdict}
    on.select={browsing.show(value)}
  >
    view label(choice) {
      count = finder.outcomes.count(outcome => choice is none or choice == outcome.verdict)
      if choice is some(verdict) { "{wording.verdict_name(verdict)} " } else { "All runs " }
      <span class="badge">"{count}"</span>
    }
  </tabs.Tabs>
}
