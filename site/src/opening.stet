// Opens and saves files of logs, and goes back to the made-up trials.
import browser
import ./browsing
import ./finder { Source }
import ./rules/log_file { Contents, Refusal }
import ./rules/saving

// The last file that was refused, until that's dismissed or another is opened.
pub data Refused { name: Text, refusal: Refusal }

pub var refused: Refused? = none

pub action open_files(files: List<File>) {
  restart if running

  file = files.first() else return
  name = files.map(it => Files.name(it)).join(", ")
  if files.size > 1 {
    return refuse(name, Refusal.of("Only one file can be open at a time."))
  }

  contents = await contents_of(file) catch refusal { return refuse(name, refusal) }
  @refused = none
  use_source(:file(name, contents))
}

fn contents_of(file: File) -> Contents fails Refusal {
  bytes = Files.size(file)
  log_file.check_size(bytes)
  text = await Files.read_text(file) else fail Refusal.of("The file can't be read as UTF-8 text.")
  log_file.read_file(text, bytes)
}

fn refuse(name: Str, refusal: Refusal) {
  @refused = Refused { name, refusal }
  Window.scroll_into_view("refusal")
}

pub fn dismiss() { @refused = none }

pub fn use_made_up_trials() {
  open_files.stop()
  use_source(:made_up)
}

fn use_source(take source: Source) {
  browsing.close()
  finder.use_source(source)
}

pub fn save_logs() {
  Files.download(File([saving.marked(saving.write_logs(finder.logbook.runs))], "trial-logs.csv"))
}
