import test_tabs { css, open_tab }
import ./reading { attempts, enter, headline }

with test_tabs

test "the first screen traces an error to the slow fraud check" {
  tab = open_tab("/")
  expect headline(tab) == "The shopper gets an error after 2,100 ms"
  expect tab.texts(css(".trail li")) == [
    "Checkout page timed out",
    "Place the order timed out",
    "Take payment timed out",
    "Score risk timed out",
  ]

  // All 2 + 4 + 8 + 24 attempts on that trail outlast their callers. The third fraud check of each
  // payment is sent late, and so is the second of each order's second payment.
  expect tab.texts(css(".costs dd"))
    == ["66", "24 when healthy", "38", "16 sent too late", "3,120 ms", "1,020 ms after the shopper"]
}

test "with every service healed, nothing is retried or wasted" {
  tab = open_tab("/")
  tab.click("Heal all")
  expect headline(tab) == "The shopper gets the whole page after 348 ms"
  expect tab.texts(css(".costs dd:first-of-type")) == ["24", "0", "348 ms"]
  expect tab.is_disabled("Heal all")
}

test "a hung optional service costs its timeout, and not the page" {
  tab = open_tab("/")
  tab.click("Fraud: OK")
  tab.click("Promotions: Hung")
  expect headline(tab) == "The shopper gets a reduced page after {348 - 75 + 150} ms"
  expect tab.texts(css(".missing")) == ["The page goes without “Apply coupons”."]
}

test "a service that's down fails quickly, and is still retried at every level" {
  tab = open_tab("/")
  tab.click("Fraud: Down")

  // A payment takes 10 + 63, an order 35 + 2 × 73 + 25, and the page 140 + 2 × 206 + 50.
  expect headline(tab) == "The shopper gets an error after 1,304 ms"
  expect attempts(tab, 16) == "24"
}

test "the slider finds the point where a slow service tips over" {
  tab = open_tab("/")
  tab.type("Slowdown of Fraud", "5")
  tab.click("Fraud: Slow")
  expect headline(tab) == "The shopper gets the whole page after 468 ms"
  tab.type("Slowdown of Fraud", "6")
  expect attempts(tab, 16) == "24"
}

test "each incident shows what its button says" {
  tab = open_tab("/")
  tab.click(css(".incidents button:nth-child(2)"))
  expect headline(tab) == "The shopper gets an error after 2,100 ms"
  expect tab.texts(css(".trail li"))
    == ["Checkout page timed out", "Finish the page took 806 ms", "Suggest items timed out"]
  tab.click(css(".incidents button:nth-child(3)"))
  expect tab.texts(css(".missing"))
    == ["The page uses flat-rate shipping in place of “Quote shipping”."]
}

test "a healthy page that misses the deadline says how long it takes" {
  tab = open_tab("/")
  tab.click("Heal all")
  enter(tab, "Deadline (ms)", "347")
  expect tab.texts(css(".trail")) == ["Nothing fails, but the page takes 348 ms."]
}

test "an error isn't blamed on an optional call that had no part in it" {
  tab = open_tab("/")
  tab.click("Heal all")
  tab.click("Storefront: Slow")
  tab.type("Slowdown of Storefront", "100")
  tab.click("Mailer: Down")

  // Storefront's own work takes all of its 1,000 ms, whatever the mailer does.
  expect headline(tab) == "The shopper gets an error after 2,100 ms"
  expect tab.texts(css(".trail li")) == ["Checkout page timed out"]
}

test "a missed deadline isn't blamed on an optional call that took no time" {
  tab = open_tab("/")
  tab.click("Heal all")
  enter(tab, "Deadline (ms)", "300")
  tab.click("Promotions: Down")
  expect headline(tab) == "The shopper leaves with nothing after 300 ms"
  expect tab.texts(css(".trail li")) == ["Checkout page took 348 ms"]
}
