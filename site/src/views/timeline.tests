import test_tabs { css, open_tab }
import ../rules/plan { Plan }
import ../rules/samples { node, only }
import ./driving { enter, open_plan, select, show_report }
import ./reading { attempts, drawn_times, row_part, row_texts, share }

with test_tabs

test "retries multiply down the example's outline" {
  tab = open_tab("/")
  names = ["Checkout page", "Place the order", "Take payment", "Score risk", "Authorize card"]
  expect names.map(name => attempts(tab, name)) == ["2", "4", "8", "24", "0"]
  expect tab.count(css(row_part(tab, "Score risk", ".lane"))) == 24
  expect row_texts(tab, "Score risk", ".limit") == ["3 × 150 ms"]
}

test "an attempt is drawn where it happens, and the work after its timeout is marked" {
  tab = open_tab("/")

  // The work ends at 3,120 ms. The order is first placed after 10 + 12 + 33 + 85 ms, and is held
  // for 15 + 20 + 300 + 25 + 300.
  span = 3183
  first = row_part(tab, "Place the order", ".lane:first-child")
  expect drawn_times(tab, "{first} .timed_out", span) == (140, 640)
  expect drawn_times(tab, "{first} .abandoned", span) == (640, 800)
  expect drawn_times(tab, "{first} .pause", span) == (640, 690)
  expect drawn_times(tab, ".shopper .error", span) == (0, 2100)
  expect tab.attribute(css("{first} .abandoned"), "data-tip")
    == "First attempt, sent at 140 ms, timed out after 500 ms. It runs on for 160 ms after a caller has left."
}

test "the timeline can be fitted to the deadline" {
  tab = open_tab("/")
  tab.type("Fit", "The deadline")
  expect drawn_times(tab, ".shopper .error", 4081) == (0, 2100)
  expect share(tab, ".shopper .deadline", "left", 4081) == 4000
  expect share(tab, ".shopper .afterward", "left", 4081) == 2100
  expect tab.texts(css(".tick")) == ["0 ms", "1 s", "2 s", "3 s"]
  expect share(tab, ".tick:last-of-type", "left", 4081) == 3000
  expect share(tab, row_part(tab, "Score risk", ".gridline:nth-child(4)"), "left", 4081) == 3000
  expect tab.texts(css(".shopper .limit")) == ["4,000 ms"]
}

test "a fallback is drawn after the timeout, over the work that goes on" {
  tab = open_tab("/")
  tab.click(css(".incidents button:nth-child(3)"))
  tab.type("Fit", "The shopper's wait")
  expect drawn_times(tab, row_part(tab, "Quote shipping", ".fallback"), 498) == (265, 280)
  expect drawn_times(tab, row_part(tab, "Quote shipping", ".abandoned"), 498)
    == (265, 65 + 25 + 520)
}

test "a folded branch stays folded after a look at another report" {
  tab = open_tab("/")
  select(tab, "Place the order")
  tab.press("left")
  show_report(tab, "Load")
  show_report(tab, "Timeline")
  expect (attempts(tab, "Place the order"), attempts(tab, "Score risk")) == ("4", "")
}

test "a call that was closed can be selected again" {
  tab = open_tab("/")
  for _ in 0..2 {
    select(tab, "Score risk")
    expect tab.value("Call") == "Score risk"
    tab.click("Close the call")
  }
}

test "attempts that overlap are stacked, and a row says when it has left some out" {
  tab = open_tab("/")

  // The first three fraud checks are still running when the fourth is sent, and there are 9 lanes.
  fourth = row_part(tab, "Score risk", ".lane:nth-child(4)")
  expect (share(tab, fourth, "top", 9), share(tab, fourth, "height", 9)) == (3, 1)
  expect tab.count(css(".capped")) == 0
  select(tab, "Score risk")
  enter(tab, "Retries", "9")
  expect attempts(tab, "Score risk") == "80" and tab.texts(css(".capped")) == ["first 64 drawn"]
}

test "a row of just 64 attempts has left none out" {
  chain = node("A", 1, retries: 7, children: [node("B", 1, retries: 7)])
  tab = open_plan(Plan { deadline: 1000, faults: only("B", :down), tree: chain })
  expect attempts(tab, "B") == "64" and tab.count(css(".capped")) == 0
}

test "a row is tagged with its fault, order and need, and says why its timeout is too short" {
  tab = open_tab("/")
  tab.click("Shipping: Down")
  tab.click("Promotions: Hung")
  names = ["Check session", "Price the order", "Apply coupons", "Quote shipping", "Score risk"]
  expect names.map(name => row_texts(tab, name, ".tag").join(", "))
    == ["", "parallel", "hung, optional", "down, sequential, fallback", "20× slow"]
  expect row_texts(tab, "Find warehouses", ".remark") == ["never called"]
  expect tab.attribute(css(row_part(tab, "Take payment", ".too-short")), "data-tip")
    == "Gives up too soon: one attempt may need {10 + 3 * 150 + 60 + 250} ms"
}

// The other tests read styles, which would still be right if the style sheet misplaced them.
test "a bar, the axis and the deadline are where their times say, on the screen" {
  tab = open_tab("/")
  tab.set_reduced_motion(true)
  tab.type("Fit", "The deadline")
  strip = tab.bounding_box(css(".axis .strip"))
  for (selector, time) in [
    (".tick:last-of-type", 3000.0),
    (row_part(tab, "Place the order", ".deadline"), 4000.0),
    (row_part(tab, "Place the order", ".lane:first-child .abandoned"), 640.0),
  ] {
    expect (tab.bounding_box(css(selector)).x - strip.x - strip.width * time / 4081.0).abs() < 1.0
  }
}
