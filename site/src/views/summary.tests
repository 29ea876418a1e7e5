import test_tabs { css, open_tab }
import ../rules/calls { Timeout }
import ../rules/health { Health }
import ../rules/plan { Plan }
import ../rules/samples { node, only }
import ./driving { enter, open_plan, show_plan }
import ./reading { attempts, headline }

with test_tabs

test "the first screen traces an error to the slow fraud check" {
  tab = open_tab("/")
  expect headline(tab) == "The shopper gets an error after 2,100 ms"
  expect tab.texts(css(".trail li")) == [
    "Checkout page timed out",
    "Place the order timed out",
    "Take payment timed out",
    "Score risk timed out",
  ]

  // All 2 + 4 + 8 + 24 attempts on that trail outlast their callers. The third fraud check of each
  // payment is sent late, and so is the second of each order's second payment.
  expect tab.texts(css(".costs dd"))
    == ["66", "24 when healthy", "38", "16 sent too late", "3,120 ms", "1,020 ms after the shopper"]
}

test "with every service healed, nothing is retried or wasted" {
  tab = open_tab("/")
  tab.click("Heal all")
  expect headline(tab) == "The shopper gets the whole page after 348 ms"
  expect tab.texts(css(".costs dd:first-of-type")) == ["24", "0", "348 ms"]
  expect tab.is_disabled("Heal all")
}

test "a hung optional service costs its timeout, and not the page" {
  tab = open_tab("/")
  tab.click("Fraud: OK")
  tab.click("Promotions: Hung")
  expect headline(tab) == "The shopper gets a reduced page after {348 - 75 + 150} ms"
  expect tab.texts(css(".missing")) == ["The page goes without “Apply coupons”."]
}

test "a service that's down fails quickly, and is still retried at every level" {
  tab = open_tab("/")
  tab.click("Fraud: Down")

  // A payment takes 10 + 63, an order 35 + 2 × 73 + 25, and the page 140 + 2 × 206 + 50.
  expect headline(tab) == "The shopper gets an error after 1,304 ms"
  expect attempts(tab, "Score risk") == "24"
}

test "the slider finds the point where a slow service tips over" {
  tab = open_tab("/")
  tab.type("Slowdown of Fraud", "5")
  tab.click("Fraud: Slow")
  expect headline(tab) == "The shopper gets the whole page after 468 ms"
  tab.type("Slowdown of Fraud", "6")
  expect attempts(tab, "Score risk") == "24"
}

test "each incident shows what its button says" {
  tab = open_tab("/")
  tab.click(css(".incidents button:nth-child(2)"))
  expect headline(tab) == "The shopper gets an error after 2,100 ms"
  expect tab.texts(css(".trail li"))
    == ["Checkout page timed out", "Finish the page took 806 ms", "Suggest items timed out"]
  tab.click(css(".incidents button:nth-child(3)"))
  expect tab.texts(css(".missing"))
    == ["The page uses flat-rate shipping in place of “Quote shipping”."]
}

test "a healthy page that misses the deadline says how long it takes" {
  tab = open_tab("/")
  tab.click("Heal all")
  enter(tab, "Deadline (ms)", "347")
  expect tab.texts(css(".trail")) == ["Nothing fails, but the page takes 348 ms."]
}

test "an error isn't blamed on an optional call that had no part in it" {
  tab = open_tab("/")
  tab.click("Heal all")
  tab.click("Storefront: Slow")
  tab.type("Slowdown of Storefront", "100")
  tab.click("Mailer: Down")

  // Storefront's own work takes all of its 1,000 ms, whatever the mailer does.
  expect headline(tab) == "The shopper gets an error after 2,100 ms"
  expect tab.texts(css(".trail li")) == ["Checkout page timed out"]
}

test "a missed deadline isn't blamed on an optional call that took no time" {
  tab = open_tab("/")
  tab.click("Heal all")
  enter(tab, "Deadline (ms)", "300")
  tab.click("Promotions: Down")
  expect headline(tab) == "The shopper leaves with nothing after 300 ms"
  expect tab.texts(css(".trail li")) == ["Checkout page took 348 ms"]
}

const checkout_is_late = "Checkout page would take 348 ms even with all mended beneath it"
const page_is_late = "Page would take 1,020 ms even with all mended beneath it"

test "the trail stops at the checkout just when the deadline is too short for it when healed" {
  tab = open_tab("/")
  for deadline in [150, 300, 347] {
    enter(tab, "Deadline (ms)", "{deadline}")
    expect headline(tab) == "The shopper leaves with nothing after {deadline} ms"
    expect tab.texts(css(".trail li")) == [checkout_is_late]
  }

  for (deadline, outcome) in [
    ("348", "leaves with nothing after 348 ms"),
    ("1000", "leaves with nothing after 1,000 ms"),
    ("4000", "gets an error after 2,100 ms"),
  ] {
    enter(tab, "Deadline (ms)", deadline)
    expect headline(tab) == "The shopper {outcome}"
    expect tab.texts(css(".trail li")) == [
      "Checkout page timed out",
      "Place the order timed out",
      "Take payment timed out",
      "Score risk timed out",
    ]
  }
}

// Page's own work takes 1,000 ms, and Ads then refuses it.
fn slow_page(deadline: Timeout) -> Plan {
  var faults = only("Page", :slow(10))
  faults["Ads"] = :down
  Plan { deadline, faults, tree: node("Page", 100, timeout: 5000, children: [node("Ads", 20)]) }
}

test "a call that failed ends the trail if the shopper would have left anyway" {
  tab = open_tab("/")
  for deadline in [500, 1000] {
    show_plan(tab, slow_page(deadline))
    expect headline(tab) == "The shopper leaves with nothing after {deadline.with_commas()} ms"
    expect tab.texts(css(".trail li")) == [page_is_late]
  }

  show_plan(tab, slow_page(1001))
  expect headline(tab) == "The shopper gets an error after 1,001 ms"
  expect tab.texts(css(".trail li")) == ["Page failed", "Ads refused"]
}

test "a call beneath the top ends the trail in the same way" {
  plan = slow_page(500)
  tab = open_plan(Plan { ..plan, tree: node("Top", 20, timeout: 5000, children: [plan.tree]) })
  expect tab.texts(css(".trail li")) == ["Top failed", page_is_late]
}

test "a call that was answered gives its mended time, and not the longer one that it took" {
  tab = open_tab("/")
  tab.type("Slowdown of Fraud", "5")
  enter(tab, "Deadline (ms)", "300")
  expect tab.texts(css(".trail li")) == [checkout_is_late]
}

test "a call with none beneath it gives its time if an attempt outlasts the shopper" {
  tab = open_tab("/")
  for (health, timeout, words) in [
    (Health.slow(10), 1000, "Page took 1,000 ms"),
    (:slow(10), 501, "Page timed out, and would take 1,000 ms"),
    (:slow(10), 500, "Page timed out"),
    (:hung, 1000, "Page timed out"),
  ] {
    tree = node("Page", 100, timeout: timeout, retries: 1)
    show_plan(tab, Plan { deadline: 500, faults: only("Page", health), tree })
    expect headline(tab) == "The shopper leaves with nothing after 500 ms"
    expect tab.texts(css(".trail li")) == [words]
  }
}

test "a call with none beneath it gives its time in the same way beneath the top" {
  tab = open_tab("/")
  for (timeout, words) in [
    (600, "Ads timed out, and would take 1,000 ms"),
    (500, "Ads timed out"),
  ] {
    tree = node("Top", 20, timeout: 5000, children: [node("Ads", 100, timeout: timeout)])
    show_plan(tab, Plan { deadline: 500, faults: only("Ads", :slow(10)), tree })
    expect headline(tab) == "The shopper leaves with nothing after 500 ms"
    expect tab.texts(css(".trail li")) == ["Top failed", words]
  }
}
