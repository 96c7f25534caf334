import test_tabs { BrowserTab, css, open_tab }
import ../page_helpers { middle, row }

with test_tabs

// How far apart the middles of two badges are when neither covers the other.
const badge_width = 22.0

test "with long limits, the badges of a match's events don't hide one another" {
  tab = open_tab("/?steps=turn-5_slip-30_stop-30")
  tab.resize(1400, 900)
  places = ["turn", "slip", "stop"].map(name => middle(tab, css("{row(1470)} .used .kind-{name}")))
  expect places[1] - places[0] >= badge_width and places[2] - places[1] >= badge_width
}
