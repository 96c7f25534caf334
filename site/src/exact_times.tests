// Where a time is given exactly, and not in tenths. The cases and their figures are the owner's.
import test_tabs { css, open_tab }
import ./page_helpers { open_logs, row, totals }
import ./rules/samples { file_of }

with test_tabs

test "a gap that's under its limit is never rounded up to it" {
  tab = open_tab("/?steps=slip-5_no-stop-5")
  open_logs(
    tab,
    file_of(
      ["A", "B", "C", "D", "E"].map(run => "{run},Kit,Epoxy,Heavy,1,slip") + [
        "A,Kit,Epoxy,Heavy,5.97,delivered",
        "B,Kit,Epoxy,Heavy,5.96,battery",
        "C,Kit,Epoxy,Heavy,5.949,battery",
        "D,Kit,Epoxy,Heavy,5.999,stop",
        "D,Kit,Epoxy,Heavy,60,delivered",
        "E,Kit,Epoxy,Heavy,6,stop",
        "E,Kit,Epoxy,Heavy,60,delivered",
      ]
    ),
  )

  expect totals(tab) == ["0", "3", "2"]
  tab.click("All runs 5")
  expect tab.texts(css("tbody td:last-child")) == [
    "Run finished 4.97 s after the wheel slip, so its log ends before the 5 s are up",
    "Log ends 4.96 s into the 5 s after the wheel slip",
    "Log ends 4.9 s into the 5 s after the wheel slip",
    "Stop 4.999 s after the wheel slip",
    "Stop 5.0 s after the wheel slip",
  ]
}

test "the whole log shows that a slip came just too late, and its lane stays in tenths" {
  tab = open_tab("/")
  open_logs(tab, file_of(["10,turn", "13.04,slip", "59.971,delivered"].map(it => "A,K,F,L,{it}")))
  tab.click("Ruled out 1")
  expect tab.texts(css(".reason")) == ["No wheel slip within 3 s of the tight turn"]
  expect tab.attribute(css(".lane .bystander"), "data-tip") == "Wheel slip at 0:13.0"
  tab.click(css(row(0)))
  expect tab.texts(css("dialog summary")) == ["The whole log: 2 events in 0:59.971"]
  tab.click(css("dialog summary"))
  expect tab.texts(css(".log .when")) == ["0:10.0", "0:13.04"]
}
