// The panel that says which logs are being searched, and opens others.
import icons { Icon }
import uploads
import ../finder
import ../opening
import ../rules/log_rows { shortened }

pub view Logs() {
  <section class="panel logs" aria-label="Logs" tabindex="-1">
    <div class="bar">
      <p class="which" role="status">
        if opening.open_files.running {
          "Opening the file…"
        } else {
          match finder.source {
            :made_up => "Searching the made-up trials"
            :awaited => <strong>"No logs are open"</strong>
            :file(name, _) => <span>"Searching " <strong>{name}</strong></span>
          }
        }
      </p>
      if finder.source is not :made_up {
        <button class="small" on.click={opening.use_made_up_trials()}>
          "Use the made-up trials"
        </button>
      }
      <uploads.FileButton
        class="small"
        accept=".csv,text/csv"
        multiple={false}
        on.files={opening.open_files(value)}
      >
        <Icon name={icons.folder_open}/>
        "Open logs"
      </uploads.FileButton>
    </div>
  </section>
}

pub view Faults() {
  refused = opening.refused else return
  faults = refused.refusal.faults

  <div class="alert danger refusal" id="refusal" role="alert">
    <header>
      <strong>"{shortened(refused.name)} wasn't opened"</strong>
      <button class="small" on.click={opening.dismiss()}>"Dismiss"</button>
    </header>
    <ul>
      for index, fault in faults key index {
        <li>
          if fault.line is some(line) { <b>"Line {line}: "</b> }
          {fault.message}
        </li>
      }
    </ul>
    if refused.refusal.count > faults.size { <p>"Those are the first {faults.size} faults."</p> }
  </div>
}
