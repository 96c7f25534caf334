// The replay's clock, and what the robots are doing at its time. What these tests expect was read
// by hand from each run's log.
import test_tabs { css, open_tab, wait }
import ../page_helpers { middle, open_logs, opened, row, scrub_to }
import ../rules/samples { millisecond_file }

with test_tabs

test "the replay shows what each robot was doing at the chosen time" {
  tab = open_tab("/")
  tab.click(css(row(1470)))
  scrub_to(tab, 2300)
  expect tab.texts(css("figcaption")) == ["Driving", "Driving"]
  scrub_to(tab, 2400)
  expect tab.texts(css("figcaption")) == ["Standing still", "Driving"]
  expect tab.texts(css(".now")) == ["+2.4 s"]
  expect tab.count(css("{opened(1470)} .pin")) == 3
  expect tab.count(css("{opened(1395)} .pin .kind-traction")) == 1

  stalled = css("{opened(1470)} .robot")
  where_it_stopped = tab.attribute(stalled, "transform")
  scrub_to(tab, 8200)
  expect tab.attribute(stalled, "transform") == where_it_stopped
  scrub_to(tab, 9000)
  expect tab.attribute(stalled, "transform") != where_it_stopped
  expect tab.texts(css(".replayed .when")) == ["0:10.7", "0:12.5"]
}

test "the stop's pin, the robot and the lane's line all agree, and the twin drives on" {
  tab = open_tab("/")
  tab.click(css(row(1470)))
  scrub_to(tab, 2400)
  run = opened(1470)
  robot = middle(tab, css("{run} .robot .body"))
  expect (middle(tab, css("{run} .pin .kind-stop")) - robot).abs() < 2.0
  stop = middle(tab, css("{run} .used .kind-stop"))
  expect (middle(tab, css("{run} .playhead")) - stop).abs() < 2.0

  twin = css("{opened(1395)} .robot .body")
  before = middle(tab, twin)
  scrub_to(tab, 6000)
  expect middle(tab, twin) > before + 50.0
}

test "the replay moves in tenths, and shows a stop once it has happened" {
  tab = open_tab("/")
  tab.set_reduced_motion(true)
  open_logs(tab, millisecond_file())
  tab.click(css(row(0)))

  // A-1 stops 5.668 s after its turn.
  scrub_to(tab, 5600)
  expect tab.texts(css(".now")) == ["+5.6 s"] and tab.texts(css("figcaption"))[0] == "Driving"
  tab.press_in("Time in the replay", "right")
  expect tab.texts(css(".now")) == ["+5.7 s"]
  expect tab.texts(css("figcaption"))[0] == "Standing still"
}

test "a replay doesn't guess at what came after the log" {
  tab = open_tab("/")
  tab.click(css(row(1593)))
  scrub_to(tab, 3700)
  expect tab.texts(css("figcaption"))[0] == "The log has ended"
}

test "a replay plays to its end, starts over, and stops when it's scrubbed" {
  tab = open_tab("/")
  tab.set_frame_rate(10)
  tab.click(css(row(1470)))
  wait(10s)

  // The twin waited for a stop until 6 s, and the replay goes on for 5 s after that.
  expect tab.texts(css(".now")) == ["+11.0 s"]
  tab.click("Play")
  wait(1s)
  expect tab.texts(css(".now"))[0].starts_with("−1.")
  scrub_to(tab, 5000)
  wait(1s)
  expect tab.texts(css(".now")) == ["+5.0 s"] and tab.is_visible("Play")
}

test "a replay waits to be played for someone who wants less motion" {
  tab = open_tab("/")
  tab.set_reduced_motion(true)
  tab.click(css(row(1470)))
  wait(1s)
  expect tab.texts(css(".now")) == ["−3.0 s"]
}
