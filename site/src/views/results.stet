// The panel of runs that the search found.
import widgets/tabs
import ../browsing
import ../finder
import ../rules/matching { Verdict }
import ../rules/wording
import ./matches { Matches }
import ./misses { Misses }

pub view Results() {
  <section class="panel results" aria-label="Results">
    if finder.steps.is_empty() {
      <p class="empty">
        "Add a step, or pick one of the examples, and the runs will line up here."
      </p>
    } else {
      <p class="sentence">{wording.sentence(finder.steps)}</p>
      <VerdictTabs/>
      <tabs.Panel id="verdicts">
        if browsing.verdict == :matched { <Matches/> } else { <Misses/> }
      </tabs.Panel>
    }
  </section>
}

view VerdictTabs() {
  <tabs.Tabs
    id="verdicts"
    aria-label="Verdict"
    items={Verdict.all}
    selected={browsing.verdict}
    on.select={browsing.show(value)}
  >
    view label(verdict) {
      "{wording.verdict_name(verdict)} "
      <span class="badge">"{finder.outcomes.count(outcome => outcome.verdict == verdict)}"</span>
    }
  </tabs.Tabs>
}
