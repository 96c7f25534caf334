// What the page's tests read back.
import test_tabs { BrowserTab, css }

// The runs that were searched, and then those left after each step.
pub fn counts(tab: BrowserTab) -> List<Text> { tab.texts(css(".survivors strong")) }

pub fn sentence(tab: BrowserTab) -> Text { tab.texts(css(".sentence")).join("") }

pub fn pick_example(tab: BrowserTab, question: Str) {
  tab.click("Examples")
  tab.click(question)
}

// The selector of one run's row in a list.
pub fn row(id: Int) -> Text { ".run[data-id='{id}']" }

// How much of a bar is filled, to the nearest percent.
pub fn filled(tab: BrowserTab, bar: Str) -> F64 {
  (100.0 * tab.bounding_box(css("{bar} > span")).width / tab.bounding_box(css(bar)).width).round()
}

// How far across the window the middle of an element is.
pub fn middle(tab: BrowserTab, target: Str) -> F64 {
  box = tab.bounding_box(target)
  box.x + box.width / 2.0
}
