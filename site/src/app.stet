import icons { Icon }
import ./finder
import ./rules/narrowing
import ./rules/wording
import ./views/chips { Badge }
import ./views/funnel

view Page() {
  <div class="page">
    <header class="masthead">
      <h1><Icon name={icons.bot}/>"Robot Trial Run Finder"</h1>
    </header>
    <main>
      <p class="sentence">{wording.sentence(finder.steps)}</p>
      <div class="row">
        <funnel.Source total={finder.outcomes.size}/>
        for index, step in finder.steps key index {
          <div>
            <Badge kind={step.kind} is_absent={step.is_absent}/>
            {step.kind.label}
            <funnel.Segment
              tally={narrowing.tally(finder.outcomes, index)}
              total={finder.outcomes.size}
            />
          </div>
        }
      </div>
    </main>
  </div>
}
