// What the page's tests do and read back.
import test_tabs { BoundingBox, BrowserTab, TestFile, css }

// The runs that were searched, and then those left after each step.
pub fn counts(tab: BrowserTab) -> List<Text> { tab.texts(css(".survivors strong")) }

// The runs that matched, that are too soon to tell and that are ruled out.
pub fn totals(tab: BrowserTab) -> List<Text> { tab.texts(css("[role=tab] .badge"))[..3] }

pub fn sentence(tab: BrowserTab) -> Text { tab.texts(css(".sentence")).join("") }

pub fn pick_example(tab: BrowserTab, question: Str) {
  tab.click("Examples")
  tab.click(question)
}

// The selector of one run's row in a list.
pub fn row(id: Int) -> Text { ".run[data-id='{id}']" }

// The selector of an opened run.
pub fn opened(id: Int) -> Text { "article[data-id='{id}']" }

// How much of a bar is filled, to the nearest percent.
pub fn filled(tab: BrowserTab, bar: Str) -> F64 {
  (100.0 * tab.bounding_box(css("{bar} > span")).width / tab.bounding_box(css(bar)).width).round()
}

// How far across the window the middle of a box is.
pub fn center(box: BoundingBox) -> F64 { box.x + box.width / 2.0 }

// The same for an element.
pub fn middle(tab: BrowserTab, target: Str) -> F64 { center(tab.bounding_box(target)) }

pub fn open_logs(tab: BrowserTab, text: Str, name: Str = "week 2.csv") {
  tab.add_file(name, "text/csv", text.bytes)
  tab.type(css("input[type=file]"), name)
}

// What's listed for a file that was refused.
pub fn faults(tab: BrowserTab) -> List<Text> { tab.texts(css(".refusal li")) }

// Presses a button that saves a file, and returns that file.
pub fn download(tab: BrowserTab, button: Str) -> TestFile {
  tab.click(button)
  tab.downloads().last() else panic("a file was saved")
}

pub fn save_and_open(tab: BrowserTab) {
  saved = download(tab, "Save logs")
  tab.add_file(saved.name, "text/csv", saved.body)
  tab.drop_files(css(".masthead"), [saved.name])
  expect tab.texts(css(".which")) == ["Searching trial-logs.csv"]
}

// Each floor and then each load, with its share of matches.
pub fn facets(tab: BrowserTab) -> List<Text> { tab.texts(css(".facet")) }

// Moves the replay to a whole tenth of a second, which is given in milliseconds from the attempt's
// first event.
pub fn scrub_to(tab: BrowserTab, time: Int) { tab.type("Time in the replay", "{time / 100}") }

// The latest time that the replay can be moved to.
pub fn replay_end(tab: BrowserTab) -> Int {
  100 * (tab.attribute("Time in the replay", "max")?.to_int() else panic("its slider has an end"))
}
