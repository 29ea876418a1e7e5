import test_tabs { css, open_tab }
import ./reading { cells, enter, headline, show_report }

with test_tabs

// At the least, a payment needs 10 + (3 × 30 + 60) + 80 = 240, and an order 47 + 2 × 240 + 25
// = 552. The page needs 10 + 34 + 48 + 170 + (2 × 552 + 50) + 76 = 1,492, twice, with a pause
// of 100. That's 3,084, of which 870 is pauses and a fallback, and 2,214 is work.
test "with room for twice the work, each service gets twice its usual time" {
  tab = open_tab("/")
  show_report(tab, "Timeouts")
  enter(tab, "Deadline (ms)", "{3084 + 2214}")
  expect tab.texts(css(".offer b")) == ["2.00×"]
  expect cells(tab, 15)
    == ["Take payment", "470 short 300 ms", "420 ms", "2 × 420 + 25 paused", "865 of 959"]
  expect cells(tab, 16) == ["Score risk", "150 ms", "60 ms", "3 × 60 + 60 paused", "240 of 420"]
  expect cells(tab, 0)[4] == "5,298 of 5,298"

  // A payment then fails in 250, an order in 35 + 525, and the page in 140 + 1,170.
  expect tab.has_text(
    css(".offer"),
    "gets an error after 2,720 ms. That takes 66 attempts, with 24 left running.",
  )
}

test "a deadline that's a millisecond too short is shown as a conflict" {
  tab = open_tab("/")
  show_report(tab, "Timeouts")
  enter(tab, "Deadline (ms)", "3084")
  expect tab.is_visible("Use these timeouts")
  enter(tab, "Deadline (ms)", "3083")
  expect not tab.is_visible("Use these timeouts")
  expect tab.texts(css("[role=tab] .tag")) == ["conflict"]
  expect tab.has_text(css(".conflict"), "need 3,084 ms. That's 1 ms too long.")
  expect tab.texts(css(".spending li > span"))[..4]
    == ["Score risk, 24 attempts", "1,200 ms", "Authorize card, 8 attempts", "640 ms"]
  expect cells(tab, 0)[2..] == ["1,492 ms", "2 × 1,492 + 100 paused", "3,084 of 3,083"]
  expect cells(tab, 9)[2..] == ["145 ms", "1 × 145 + 15 fallback", "160 of 3,083"]
}

test "using the proposal stops a hung optional call from sinking the page" {
  tab = open_tab("/")
  tab.click(css(".incidents button:nth-child(2)"))
  expect tab.texts(css(".line:has(.too-short) .name"))
    == ["Checkout page", "Quote shipping", "Place the order", "Take payment"]
  enter(tab, "Deadline (ms)", "5298")
  show_report(tab, "Timeouts")
  expect tab.texts(css("[role=tab] .tag")) == ["4 problems"]
  tab.click("Use these timeouts")
  expect tab.is_disabled("These are in use") and tab.is_visible("Your timeouts fit")
  expect headline(tab) == "The shopper gets a reduced page after {348 - 35 + 2 * 70} ms"
}

test "the shopper leaves at the deadline" {
  tab = open_tab("/")
  enter(tab, "Deadline (ms)", "2000")
  expect headline(tab) == "The shopper leaves with nothing after 2,000 ms"
  show_report(tab, "Timeouts")
  expect tab.has_text(css(".findings"), "takes 2,100 ms, which is 100 ms past the deadline.")
}

test "each way out of a conflict leads where it says" {
  tab = open_tab("/")
  show_report(tab, "Timeouts")
  enter(tab, "Deadline (ms)", "1000")
  expect tab.texts(css(".remedies small")) == [
    "Still needs 1,492 ms",
    "Still needs 1,880 ms",
    "Still needs 2,024 ms",
    "Fits, with no headroom",
  ]
  tab.click(css("span", text: "Drop a retry from “Checkout page”"))
  expect tab.texts(css(".conflict b")) == ["1,492 ms"]
  tab.click(css("span", text: "Raise the deadline to 1,492 ms"))
  expect tab.texts(css(".offer b")) == ["1.00×"] and tab.value("Deadline (ms)") == "1492"
}
