import test_tabs { open_tab }
import ./page_helpers { counts, open_logs, sentence }
import ./rules/samples { sample_file }

with test_tabs

const damage_warning = "That link's sequence couldn't be read, so this is an example."

test "a search outlasts a reload" {
  tab = open_tab("/")
  for name in ["Remove step 1", "Step 2 doesn't happen", "Epoxy", "Heavy"] { tab.click(name) }
  before = counts(tab)
  tab.reload()
  expect sentence(tab) == "Wheel slip, then no stop for 5 s." and counts(tab) == before
  expect tab.is_checked("Epoxy") and tab.is_checked("Heavy")
  expect not tab.screen().contains("couldn't be read")
}

test "an empty sequence stays empty after a reload" {
  tab = open_tab("/")
  tab.click("Clear the steps")
  tab.reload()
  expect counts(tab) == ["600"] and not tab.is_visible(damage_warning)
}

test "the link that's copied is a whole address for the present search" {
  tab = open_tab("/?steps=obstacle-5_no-stop-3")
  expect counts(tab) == ["600", "425", "29"]
  tab.click("Heavy")
  tab.click("Copy a link to this search")
  link = tab.copied() else ""
  expect link.starts_with("http") and link.ends_with("/?steps=obstacle-5_no-stop-3&only=heavy")
}

test "a link in another order is read, and is then written in the usual one" {
  usual = "/?steps=turn-5_slip-3-ramp-stop&only=epoxy_heavy"
  tab = open_tab("/?only=heavy_epoxy&steps=turn-5_slip-3-stop-ramp")
  expect counts(tab) == ["49", "47", "39"] and tab.address() == usual
  tab.click("Copy a link to this search")
  expect (tab.copied() else "").ends_with(usual)
}

test "the link for a file has its steps, and nothing from the file" {
  tab = open_tab("/?steps=turn-5")
  open_logs(tab, sample_file())
  tab.click("Empty")
  tab.click("Copy a link to this search")
  expect (tab.copied() else "").ends_with("/?steps=turn-5&logs=file")
}

test "a damaged link says so, and opens the first example" {
  tab = open_tab("/?steps=turn-5_sli")
  expect tab.is_visible(damage_warning) and counts(tab) == ["600", "572", "296", "53"]
}

test "a link whose floors and loads are damaged says so, and searches them all" {
  tab = open_tab("/?steps=turn-5_slip-3&only=epoxy_heavy.")
  expect tab.is_visible("That link's floors and loads couldn't be read, so this searches them all.")
  expect counts(tab) == ["600", "572", "296"] and not tab.is_visible(damage_warning)
}

test "a stray character anywhere in a link's search is never passed over in silence" {
  set_time_limit(120s)
  (steps, only) = ("turn-5_no-stop-12", "epoxy_heavy")
  links = strayed(steps).map(it => "/?steps={it}&only={only}")
    + strayed(only).map(it => "/?steps={steps}&only={it}")

  expect open_tab(each(links)).screen().contains("couldn't be read")
}

// The text with a full stop put in at each place in turn.
fn strayed(text: Str) -> List<Text> {
  List.filled_by(text.size + 1, at => "{text[..at]}.{text[at..]}")
}

test "the link that's copied after Back is still the search that's on the screen" {
  tab = open_tab("/?steps=turn-5")
  tab.visit("/?steps=turn-5#top")
  tab.click("Add Stop")
  tab.back()
  tab.click("Copy a link to this search")
  expect sentence(tab) == "Tight turn, then stop within 5 s."
  expect (tab.copied() else "").ends_with("/?steps=turn-5_stop-5")
}

test "wherever the history is moved to, a reload keeps the search that was on the screen" {
  set_time_limit(120s)
  tab = open_tab("/?steps=turn-5")
  for (fragment, change) in [("a", "Add Stop"), ("b", "Epoxy"), ("c", "Add Restart")] {
    tab.visit("{tab.address()}#{fragment}")
    tab.click(change)
  }

  for _ in 0..each(1, 2, 3) { tab.back() }
  if each(false, true) { tab.forward() }
  before = (sentence(tab), counts(tab))
  tab.reload()
  expect (sentence(tab), counts(tab)) == before
}
