// The panel that says which logs are being searched, and opens others.
import icons { Icon }
import uploads
import ../finder
import ../opening
import ../rules/log_file { Unsearched }
import ../rules/log_rows { shortened }
import ./file_form { FileForm }

pub view Logs() {
  var is_explaining = false

  <section class="panel logs" aria-label="Logs" tabindex="-1">
    <div class="bar">
      <p class="which" role="status">
        if opening.open_files.running {
          "Opening the file…"
        } else {
          match finder.source {
            :made_up => "Searching the made-up trials"
            :awaited => <strong>"No logs are open"</strong>
            :file(name, _) => <span>"Searching " <strong>{name}</strong></span>
          }
        }
      </p>
      if finder.source is not :made_up {
        <button class="small" on.click={opening.use_made_up_trials()}>
          "Use the made-up trials"
        </button>
      }
      <uploads.FileButton
        class="small"
        accept=".csv,text/csv"
        multiple={false}
        on.files={opening.open_files(value)}
      >
        <Icon name={icons.folder_open}/>
        "Open logs"
      </uploads.FileButton>
      <button class="small" disabled={not finder.has_logs} on.click={opening.save_logs()}>
        <Icon name={icons.download}/>
        "Save logs"
      </button>
      <button
        class="ghost small"
        aria-expanded={@is_explaining}
        on.click={@is_explaining = not @is_explaining}
      >
        <Icon name={icons.info}/>
        "File format"
      </button>
    </div>
    if @is_explaining { <FileForm/> }
    if finder.source is :file(_, contents) and not contents.unsearched.is_empty() {
      <NotSearched events={contents.unsearched}/>
    }
  </section>
}

// Every row of a file could have a name of its own.
view NotSearched(events: List<Unsearched>) {
  <div class="unsearched">
    <h2>"Not searched"</h2>
    <div class="names" role="group" aria-label="Events that aren't searched" tabindex="0">
      <ul>
        for index, event in events key index row_height 20 {
          <li class="name">
            "{shortened(event.name)} "
            <span>"({event.rows.with_noun("row", "rows")})"</span>
          </li>
        }
      </ul>
    </div>
  </div>
}

pub view Faults() {
  refused = opening.refused else return
  faults = refused.refusal.faults

  <div class="alert danger refusal" id="refusal" role="alert">
    <header>
      <strong>"{shortened(refused.name)} wasn't opened"</strong>
      <button class="small" on.click={opening.dismiss()}>"Dismiss"</button>
    </header>
    <ul>
      for index, fault in faults key index {
        <li>
          if fault.line is some(line) { <b>"Line {line}: "</b> }
          {fault.message}
        </li>
      }
    </ul>
    if refused.refusal.count > faults.size { <p>"Those are the first {faults.size} faults."</p> }
  </div>
}
