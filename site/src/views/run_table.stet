// Every run that the facets let through, to look up, sort and save.
import browser
import icons { Icon }
import extra/data_table { DataTable, column }
import ../browsing
import ../finder
import ../rules/report
import ../rules/saving

pub view RunTable() {
  live columns = [
    column("run", "Run"),
    column("robot", "Robot", filter: true),
    column("floor", "Floor"),
    column("load", "Load"),
    column("ending", "Ending", filter: true),
    column("verdict", "Verdict", filter: true),
    column("steps", "Steps passed", searchable: false),
    column("why", "Why", cell_class: "wrap"),
  ]
  live lines = finder.outcomes.map(outcome => report.line_for(outcome, finder.steps))
  live table = data_table.table(@lines, line => line.run, @columns)

  fn download() {
    text = report.to_csv(@table.matching_rows(), finder.source is :made_up)
    Files.download(File([saving.marked(text)], "trial-runs.csv"))
  }

  <div class="all-runs">
    <DataTable table={@table} label="Runs" class="in-pane">
      view cell(line, field) {
        if field == "run" {
          <button class="link name" on.click={browsing.open([line.id])}>{line.run}</button>
        } else if field is "robot" | "floor" | "load" {
          <span class="name">{@table.cell_text(line, field)}</span>
        } else {
          {@table.cell_text(line, field)}
        }
      }
      view buttons() {
        <button on.click={download()}><Icon name={icons.download}/>"Save as CSV"</button>
      }
    </DataTable>
  </div>
}
