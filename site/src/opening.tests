// Opening a file of logs, what the page then searches, and saving it again.
import test_tabs { BrowserTab, TabStorageArea, css, open_tab }
import ./page_helpers { counts, download, facets, open_logs, row, save_and_open, totals }
import ./rules/samples { faulty_file, file_of, rows_of, sample_file, sample_lines }

with test_tabs

const opening_steps = "/?steps=turn-5_slip-3-obstacle_stop-5-obstacle"

fn unsearched(tab: BrowserTab) -> List<Text> { tab.texts(css(".unsearched li")) }

test "a file's runs replace the made-up ones, with the same steps and no facet ticked" {
  tab = open_tab("/")
  tab.click("Epoxy")
  open_logs(tab, sample_file())
  expect tab.texts(css(".which")) == ["Searching week 2.csv"]
  expect counts(tab) == ["3", "3", "3", "1"] and totals(tab) == ["1", "1", "1"]
  expect tab.texts(css(".matches .id")) == ["A-1", "B-2"]
  expect facets(tab) == ["Mezzanine 1 of 2", "Cold store 0 of 1", "250 kg 1 of 2", "Empty 0 of 1"]
  expect unsearched(tab) == ["battery (1 row)"]
  tab.click("Too soon to tell 1")
  expect tab.texts(css(".misses .id")) == ["C-3"]
  expect tab.texts(css(".reason")) == ["Log ends 3.9 s into the 5 s after the wheel slip"]

  // The made-up trials have a load of this name too.
  tab.click("Empty")
  expect counts(tab)[0] == "1" and tab.address() == "{opening_steps}&logs=file"
  tab.click("Use the made-up trials")
  expect counts(tab) == ["600", "572", "296", "53"] and tab.address() == opening_steps
  expect unsearched(tab) == []
}

test "events that share a time count in the file's order" {
  obstacle = "A-1,Kit,Mezzanine,250 kg,18,obstacle,"
  tab = open_tab("/")
  open_logs(tab, sample_file() + obstacle)
  expect totals(tab) == ["1", "1", "1"]
  open_logs(tab, "{sample_lines[0]}\n{obstacle}\n{sample_lines[1..].join("\n")}")
  expect totals(tab) == ["0", "1", "2"]
  tab.click("2 ruled out at step 3")
  expect tab.texts(css("{row(0)} .id")) == ["A-1"]
  expect tab.texts(css("{row(0)} + .reason")) == ["Obstacle seen 5.0 s after the wheel slip"]
}

test "the table of all runs starts afresh for a file, and saves its runs by name" {
  tab = open_tab("/")
  tab.click("All runs 600")
  tab.type(css(".all-runs input[type=search]"), "Ada")
  open_logs(tab, sample_file())
  expect tab.texts(css("tbody td:first-child")) == ["A-1", "B-2", "C-3"]
  expect download(tab, "Save as CSV").text().lines()[1]
    == "A-1,Kit,Mezzanine,250 kg,Rescued,Matched,3,Passed every step"
}

test "a reload keeps the steps and nothing of the file, and asks for it" {
  tab = open_tab("/")
  open_logs(tab, sample_file())
  tab.click("Mezzanine")
  tab.reload()
  expect tab.address() == "{opening_steps}&logs=file"
  expect [TabStorageArea.local, :session, :device, :tab, :unsent].flat_map(
    it => tab.stored_keys(it)
  ) == []
  expect tab.count(css(".step")) == 3 and counts(tab) == [] and facets(tab) == []
  expect tab.is_disabled("Save logs")
  expect tab.has_text(css(".results"), "Open the file again, or choose the made-up trials.")
  tab.click("Use the made-up trials")
  expect totals(tab)[0] == "53"
  tab.reload()
  expect totals(tab)[0] == "53"
}

test "a link's steps can be changed while it waits for its file, and are then asked of that" {
  tab = open_tab("/?steps=turn-5_slip-3&logs=file&only=empty")
  tab.click("Add Stop")
  open_logs(tab, faulty_file())
  expect tab.address() == "/?steps=turn-5_slip-3_stop-5&logs=file" and counts(tab) == []
  open_logs(tab, sample_file())
  expect counts(tab) == ["3", "3", "3", "1"]
}

test "an event that isn't searched shows how long a log went on, and saving keeps that" {
  tab = open_tab("/?steps=slip-5_no-stop-4")
  open_logs(tab, sample_file())
  expect totals(tab) == ["2", "1", "0"]
  open_logs(tab, sample_file().replace("6.9", "7"))
  expect totals(tab) == ["3", "0", "0"] and unsearched(tab) == ["battery (1 row)"]
  save_and_open(tab)
  expect totals(tab) == ["3", "0", "0"] and unsearched(tab) == []
}

test "the made-up trials are saved whatever the facets, and give the same answers as a file" {
  tab = open_tab("/")
  tab.click("Epoxy")
  save_and_open(tab)
  expect counts(tab) == ["600", "572", "296", "53"] and totals(tab) == ["53", "76", "471"]
  expect tab.texts(css(".matches .id"))[..2] == ["#1470", "#1395"]
  expect facets(tab).has("Epoxy 25 of 141")
  expect tab.texts(css(".clue.kind-traction .words")) == ["1 of 53 matches", "46 of 53 beside them"]
}

test "a name that's like a formula is saved as it is in the logs, and guarded in the table's file" {
  text = file_of(rows_of("=1+1", ["10,turn", "60,delivered"], robot: "Zoë", floor: "Süd"))
  tab = open_tab("/")
  open_logs(tab, text)
  expect download(tab, "Save logs").body == "\u{feff}{text}".bytes
  tab.click("All runs 1")
  table = download(tab, "Save as CSV").body.utf8_lossy()
  expect table.starts_with("\u{feff}Run,") and table.lines()[1].starts_with(`"'=1+1","Zoë","Süd",`)
}

test "the last of thousands of names that aren't searched can be scrolled to" {
  tab = open_tab("/")
  open_logs(tab, file_of(rows_of("A", List.filled_by(4000, i => "1,code {i / 2}"))))
  expect unsearched(tab)[0] == "code 0 (2 rows)"
  for _ in 0..3 { tab.scroll_by(css(".unsearched .names"), 0.0, 100_000.0) }
  expect unsearched(tab).last() == "code 1999 (2 rows)"
}

test "the page explains the file's form, with an example that opens" {
  tab = open_tab("/")
  tab.click("File format")
  expect tab.has_text(css(".file-form"), "Signal loss (dropout)")
  expect tab.has_text(css(".file-form"), "up to three places after the point, and only zeros after")
  for words in [
    "refused if two names in a column look the same",
    "A repeated row is another event",
    "trusted through a signal loss",
    "need a restart to show a robot moving off",
  ] {
    expect tab.has_text(css(".file-form"), words)
  }

  open_logs(tab, tab.texts(css(".file-form pre"))[0].replace(" A-1", "\nA-1"))
  expect counts(tab) == ["1", "1", "0", "0"] and unsearched(tab) == []
}
