// One chip of the sequence, with the controls for its event and its time limit.
import icons { Icon }
import widgets/menus
import widgets/toasts
import ../finder
import ../rules/runs { Kind }
import ../rules/sequence { Chip, toggled }
import ../rules/steps { is_opening, max_seconds, read_seconds }
import ../rules/wording
import ./chips { Badge }

pub view StepCard(chip: Chip, index: Size) {
  step = chip.step
  name = "Step {index + 1}"

  <div class="step kind-{step.kind.name}">
    <header>
      <span class="order">{wording.heading(finder.steps, index)}</span>
      <button
        class="ghost icon small"
        aria-label="Remove step {index + 1}"
        on.click={finder.remove(chip.id)}
      >
        <Icon name={icons.x}/>
      </button>
    </header>
    <KindPicker chip={chip} name={name}/>
    <div class="segmented" role="group" aria-label={name}>
      for is_absent in [false, true] {
        words = if is_absent { "doesn't happen" } else { "happens" }
        <button
          aria-label="{name} {words}"
          aria-pressed={step.is_absent == is_absent}
          on.click={finder.alter(chip.id, it => it.is_absent = is_absent)}
        >
          {words}
        </button>
      }
    </div>
    if is_opening(finder.steps, index) {
      <p class="clause">"at any point in the run"</p>
    } else {
      <Limit chip={chip} name={name} origin={wording.origin(finder.steps, index)}/>
      if not step.is_absent { <Between chip={chip} name={name}/> }
    }
  </div>
}

view KindPicker(chip: Chip, name: Str) {
  step = chip.step

  <menus.Select class="kind" aria-label="{name} event">
    view label() {
      <Badge kind={step.kind} is_absent={step.is_absent}/>
      <span class="name">
        if step.is_absent { "No {wording.noun(step.kind)}" } else { {step.kind.label} }
      </span>
    }
    for kind in Kind.all {
      <menus.Option
        selected={kind == step.kind}
        on.click={finder.alter(chip.id, it => it.kind = kind)}
      >
        <Badge kind={kind}/>
        {kind.label}
      </menus.Option>
    }
  </menus.Select>
}

// The field holds text, since one that holds a number refuses the rest without saying why.
fn enter_limit(id: Int, typed: Str) {
  if read_seconds(typed) is some(seconds) {
    finder.alter(id, it => it.seconds = seconds)
  } else {
    toasts.show(
      "A time limit must be a whole number of seconds from 1 to {max_seconds}.",
      kind: :error,
    )
  }
}

view Limit(chip: Chip, name: Str, origin: Str) {
  step = chip.step

  <p class="clause">
    if step.is_absent { "for " } else { "within " }
    <input
      inputmode="numeric"
      aria-label="{name} seconds"
      value="{step.seconds}"
      on.change={enter_limit(chip.id, value)}
    />
    if step.is_absent { " s after {origin}" } else { " s of {origin}" }
  </p>
  <input
    type="range"
    aria-label="{name} time limit"
    min="1"
    max={max_seconds}
    value={step.seconds}
    on.input={finder.slide(chip.id, value)}
    on.change={finder.end_slide()}
  />
}

view Between(chip: Chip, name: Str) {
  step = chip.step

  <menus.Menu class="between" aria-label="{name}: events that mustn't come in between">
    view label() {
      if step.without.is_empty() {
        <Icon name={icons.circle_slash}/>
        <span class="forbidden">"Forbid something in between"</span>
      } else {
        for kind in step.without { <Badge kind={kind} is_absent={true}/> }
        <span class="forbidden">"no {wording.either(step.without)} in between"</span>
      }
    }
    for kind in Kind.all {
      <menus.CheckboxItem
        checked={step.without.has(kind)}
        on.click={finder.alter(chip.id, it => it.without = toggled(it.without, kind, Kind.all))}
      >
        <Badge kind={kind} is_absent={true}/>
        "No {wording.noun(kind)}"
      </menus.CheckboxItem>
    }
  </menus.Menu>
}
