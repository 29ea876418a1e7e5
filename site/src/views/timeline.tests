import test_tabs { css, open_tab }
import ./reading { attempts, drawn_times }

with test_tabs

test "retries multiply down the example's outline" {
  tab = open_tab("/")
  expect [0, 13, 15, 16, 17].map(id => attempts(tab, id)) == ["2", "4", "8", "24", "0"]
  expect tab.count(css("[data-call='16'] .lane")) == 24
  expect tab.texts(css("[data-call='16'] .limit")) == ["3 × 150 ms"]
}

test "an attempt is drawn where it happens, and the work after its timeout is marked" {
  tab = open_tab("/")

  // The work ends at 3,120 ms. The order is first placed after 10 + 12 + 33 + 85 ms, and is held
  // for 15 + 20 + 300 + 25 + 300.
  span = 3183
  first = "[data-call='13'] .lane:first-child"
  expect drawn_times(tab, "{first} .timed_out", span) == (140, 640)
  expect drawn_times(tab, "{first} .abandoned", span) == (640, 800)
  expect drawn_times(tab, "{first} .pause", span) == (640, 690)
  expect drawn_times(tab, ".shopper .error", span) == (0, 2100)
  expect tab.attribute(css("{first} .abandoned"), "data-tip")
    == "First attempt, sent at 140 ms, timed out after 500 ms. It runs on for 160 ms after a caller has left."
}

test "the timeline can be fitted to the deadline" {
  tab = open_tab("/")
  tab.type("Fit", "The deadline")
  expect drawn_times(tab, ".shopper .error", 4081) == (0, 2100)
}
