// Explains what a file of logs has to look like.
import ../rules/log_limits {
  max_events, max_facet_names, max_megabytes, max_name_length, max_rows, max_runs, max_time,
}
import ../rules/log_rows { time_places }
import ../rules/runs { Kind }

const example = """
  Run,Robot,Floor,Load,Time,Event
  A-1,Kit,Mezzanine,250 kg,10,Tight turn
  A-1,Kit,Mezzanine,250 kg,13.527,slip
  A-1,Kit,Mezzanine,250 kg,60,delivered
  """

pub view FileForm() {
  <div class="file-form">
    <div>
      <p>
        "Choose a CSV file in UTF-8 with Open logs, or drop one on the page. Nothing from it is "
        "stored or sent anywhere. For a longer sample than this, save the made-up trials."
      </p>
      <pre>{example}</pre>
      <p>
        "The header names these six columns, in any order. Other columns, blank lines and spaces "
        "around a cell are ignored, and so is case in the names of columns and events. A row is one "
        "event. Rows may come in any order, but events that share a time keep the file's."
      </p>
      <p>
        "A repeated row is another event, so don't include the same rows twice. A log is trusted "
        "through a signal loss, as if the robot kept it. The drawings need a restart to show a robot "
        "moving off, after a stop or a docking."
      </p>
    </div>
    <dl>
      <dt>"Run, Robot, Floor and Load"</dt>
      <dd>"Names of your choosing. A run keeps the same robot, floor and load."</dd>
      <dd>
        "A file is refused if two names in a column look the same: if they differ only in "
        "zero-width characters, in how a stretch of white space is written, or in how an accent is "
        "encoded. Case still tells names apart, and so do characters that only resemble each other, "
        "such as a Latin and a Cyrillic A."
      </dd>
      <dt>"Time"</dt>
      <dd>
        "Seconds from the run's start, from 0 to {max_time.with_commas()}, {time_places}. So 18, "
        "18.253 and 18.2530 are fine, and 18.2534 isn't. The search goes by all three places, and "
        "the page shows the nearest tenth, except in an opened run's whole log, and for a gap that "
        "would round up to its limit."
      </dd>
      <dt>"Event"</dt>
      <dd>"One of these, by either name: {Kind.all.map(kind => both_names(kind)).join(", ")}."</dd>
      <dd>
        "Or the run's one ending, which no row is timed after: delivered, rescued or cut off. A run "
        "with none was cut off at its latest row's time. Any other event isn't searched, but shows "
        "that the log was still running."
      </dd>
      <dt>"Limits"</dt>
      <dd>
        "{max_megabytes} MB, {max_rows.with_commas()} rows, {max_runs.with_commas()} runs, "
        "{max_events} searched events in a run, {max_facet_names} floors, {max_facet_names} loads, "
        "and {max_name_length} characters in a name."
      </dd>
    </dl>
  </div>
}

fn both_names(kind: Kind) -> Text {
  if kind.label.equals_no_case_ascii(kind.name) { kind.label } else { "{kind.label} ({kind.name})" }
}
