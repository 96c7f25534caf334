// A run in a list, with its name and its lane. Pressing it opens the run.
import ../finder
import ../rules/narrowing { Outcome }
import ../rules/timeline { Window }
import ./lane { Lane }

pub view RunRow(outcome: Outcome, window: Window, on.open) {
  run = outcome.run

  <button class="plain run" data-id={run.id} on.click={on.open()}>
    <span class="about">
      <span>
        <strong class="id">{run.name}</strong> <small class="ending {run.ending.name}">
          {run.ending.label}
        </small>
      </span>
      <small class="setting">"{run.floor} · {run.load}"</small>
    </span>
    <Lane outcome={outcome} steps={finder.steps} attempt={outcome.attempt} window={window}/>
  </button>
}
