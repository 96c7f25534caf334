// The slow model gives the same counts as these tests have. See against_model.tests.
import test_tabs { css, open_tab }
import ../page_helpers { counts, filled }

with test_tabs

test "each floor and load shows how many of its runs match" {
  tab = open_tab("/")
  expect tab.texts(css(".floors .share")) == ["5 of 150", "25 of 141", "14 of 158", "9 of 151"]
  expect tab.texts(css(".loads .share")) == ["10 of 210", "11 of 179", "32 of 211"]
}

test "ticking narrows the funnel and the other facet, until it's cleared" {
  tab = open_tab("/")
  for name in ["Epoxy", "Steel deck", "Heavy"] { tab.click(name) }
  expect counts(tab) == ["107", "98", "76", "20"]
  expect tab.texts(css(".floors .share")) == ["4 of 55", "10 of 49", "10 of 58", "8 of 49"]
  expect tab.texts(css(".loads .share")) == ["10 of 105", "9 of 87", "20 of 107"]
  tab.click("Steel deck")
  expect counts(tab) == ["49", "47", "39", "10"]
  tab.click("Any floor or load")
  expect counts(tab) == ["600", "572", "296", "53"] and not tab.is_checked("Epoxy")
}

test "a facet's bar is the share of its runs that match" {
  tab = open_tab("/")
  expect filled(tab, ".facet:has([aria-label=Epoxy]) .bar") == 18.0
  expect filled(tab, ".facet:has([aria-label=Heavy]) .bar") == 15.0
}
