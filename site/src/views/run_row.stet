// A run in a list, with its name and its lane. Pressing it opens the run.
import ../finder
import ../rules/names
import ../rules/narrowing { Outcome }
import ../rules/timeline { Window }
import ./lane { Lane }

pub view RunRow(outcome: Outcome, window: Window, on.open) {
  run = outcome.run
  setting = "{run.floor} · {run.load}"

  <button class="plain run" data-id={run.id} on.click={on.open()}>
    // A file's names may be too long for the row.
    <span
      class="about"
      data-tip={if finder.source is :made_up { none } else { "{run.name} · {setting}" }}
    >
      <span class="title">
        <Name name={run.name}/>
        <small class="ending {run.ending.name}">{run.ending.label}</small>
      </span>
      <small class="setting">{setting}</small>
    </span>
    <Lane outcome={outcome} steps={finder.steps} attempt={outcome.attempt} window={window}/>
  </button>
}

// Only the style sheet knows whether the whole name fits, so it's given one without its middle too.
view Name(name: Str) {
  (beginning, end) = names.split_name(name)

  <span class="run-name" dir="auto">
    if not beginning.is_empty() {
      <strong class="shortened" aria-hidden="true">
        <span class="beginning">{beginning}</span>
        <span class="end">{end}</span>
      </strong>
    }
    <strong class="id">{beginning}<span>{end}</span></strong>
  </span>
}
