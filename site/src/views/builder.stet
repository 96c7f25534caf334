// The panel in which a sequence is put together.
import icons { Icon }
import extra/sortable { Sortable }
import ../finder
import ../rules/narrowing { Facets }
import ../rules/runs { Kind }
import ../rules/sequence { max_steps }
import ./chips { Badge }
import ./funnel
import ./step_card { StepCard }

pub view Builder() {
  <section class="panel builder" aria-label="Sequence">
    <Palette/>
    <div class="track" tabindex="-1">
      <div class="source">
        <p>
          <Icon name={icons.warehouse}/>
          if not finder.has_logs {
            "No logs yet"
          } else if finder.facets == Facets {} {
            "All the trials"
          } else {
            "Only the ticked floors and loads"
          }
        </p>
        if finder.has_logs { <funnel.Source/> }
      </div>
      if finder.steps.is_empty() {
        <p class="invitation">"Pick an event above to begin a sequence."</p>
      } else {
        <Steps/>
      }
    </div>
  </section>
}

view Palette() {
  <div class="tray" tabindex="-1">
    <h2>"Add"</h2>
    if finder.sequence.is_full() {
      <p>"A sequence has at most {max_steps} steps. Remove one to add another."</p>
    } else {
      <div class="chips">
        for kind in Kind.all {
          <button
            class="chip kind-{kind.name}"
            aria-label="Add {kind.label}"
            on.click={finder.add(kind)}
          >
            <Badge kind={kind}/>
            {kind.label}
          </button>
        }
      </div>
    }
  </div>
}

view Steps() {
  <Sortable
    class="steps"
    items={finder.sequence.chips}
    id={chip => chip.id}
    name={chip => chip.step.kind.label}
    label="Steps"
    flow={:across}
    by_handle_only
    on.move={finder.move(value.id, value.to.index)}
  >
    view row(chip) {
      index = finder.sequence.chips.find_where(other => other.id == chip.id) else return
      <StepCard chip={chip} index={index}/>
      if finder.has_logs { <funnel.Segment index={index}/> }
    }
  </Sortable>
}
