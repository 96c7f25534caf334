// A run in a list, with its name and its lane. Pressing it opens the run.
import ../finder
import ../rules/narrowing { Outcome }
import ../rules/timeline { Window }
import ../rules/wording
import ./lane { Lane }

pub view RunRow(outcome: Outcome, window: Window, on.open) {
  run = outcome.run
  (beginning, end) = wording.split_name(run.name)
  setting = "{run.floor} · {run.load}"

  <button class="plain run" data-id={run.id} on.click={on.open()}>
    // A file's names may be too long for the row.
    <span
      class="about"
      data-tip={if finder.source is :made_up { none } else { "{run.name} · {setting}" }}
    >
      <span class="title">
        <strong class="id" dir="auto" aria-label={run.name}>
          if not beginning.is_empty() { <span class="beginning">{beginning}</span> }
          <span class="end">{end}</span>
        </strong>
        <small class="ending {run.ending.name}">{run.ending.label}</small>
      </span>
      <small class="setting">{setting}</small>
    </span>
    <Lane outcome={outcome} steps={finder.steps} attempt={outcome.attempt} window={window}/>
  </button>
}
