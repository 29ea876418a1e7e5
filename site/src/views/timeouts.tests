import test_tabs { css, open_tab }
import ../rules/plan { Plan }
import ../rules/samples { node }
import ./driving { enter, open_plan, show_plan, show_report }
import ./reading { call_cells, headline, saved_plan, share }

with test_tabs

// At the least, a payment needs 10 + (3 × 30 + 60) + 80 = 240, and an order 47 + 2 × 240 + 25
// = 552. The page needs 10 + 34 + 48 + 170 + (2 × 552 + 50) + 76 = 1,492, twice, with a pause
// of 100. That's 3,084, of which 870 is pauses and a fallback, and 2,214 is work.
test "with room for twice the work, each service gets twice its usual time" {
  tab = open_tab("/")
  show_report(tab, "Timeouts")
  enter(tab, "Deadline (ms)", "{3084 + 2214}")
  expect tab.texts(css(".offer b")) == ["2.00×"]
  expect call_cells(tab, "Take payment")
    == ["Take payment", "470 short 300 ms", "420 ms", "2 × 420 + 25 paused", "865 of 959"]
  expect call_cells(tab, "Score risk")
    == ["Score risk", "150 ms", "60 ms", "3 × 60 + 60 paused", "240 of 420"]
  expect call_cells(tab, "Checkout page")[4] == "5,298 of 5,298"

  // A payment then fails in 250, an order in 35 + 525, and the page in 140 + 1,170.
  expect tab.has_text(
    css(".offer"),
    "gets an error after 2,720 ms. That takes 66 attempts, with 24 left running.",
  )
}

test "a deadline that's a millisecond too short is shown as a conflict" {
  tab = open_tab("/")
  show_report(tab, "Timeouts")
  enter(tab, "Deadline (ms)", "3084")
  expect tab.is_visible("Use these timeouts")
  enter(tab, "Deadline (ms)", "3083")
  expect not tab.is_visible("Use these timeouts")
  expect tab.texts(css("[role=tab] .tag")) == ["conflict"]
  expect tab.has_text(css(".conflict"), "need 3,084 ms. That's 1 ms too long.")
  expect tab.texts(css(".spending li > span"))[..4]
    == ["Score risk, 24 attempts", "1,200 ms", "Authorize card, 8 attempts", "640 ms"]
  expect call_cells(tab, "Checkout page")[2..]
    == ["1,492 ms", "2 × 1,492 + 100 paused", "3,084 of 3,083"]
  expect call_cells(tab, "Quote shipping")[2..]
    == ["145 ms", "1 × 145 + 15 fallback", "160 of 3,083"]
}

test "using the proposal stops a hung optional call from sinking the page" {
  tab = open_tab("/")
  tab.click(css(".incidents button:nth-child(2)"))
  expect tab.texts(css(".line:has(.too-short) .name"))
    == ["Checkout page", "Quote shipping", "Place the order", "Take payment"]
  enter(tab, "Deadline (ms)", "5298")
  show_report(tab, "Timeouts")
  expect tab.texts(css("[role=tab] .tag")) == ["4 problems"]
  tab.click("Use these timeouts")
  expect tab.is_disabled("These are in use") and tab.is_visible("Your timeouts fit")
  expect headline(tab) == "The shopper gets a reduced page after {348 - 35 + 2 * 70} ms"
}

test "the shopper leaves at the deadline" {
  tab = open_tab("/")
  enter(tab, "Deadline (ms)", "2000")
  expect headline(tab) == "The shopper leaves with nothing after 2,000 ms"
  show_report(tab, "Timeouts")
  expect tab.has_text(css(".findings"), "takes 2,100 ms, which is 100 ms past the deadline.")
}

test "each way out of a conflict leads where it says" {
  tab = open_tab("/")
  show_report(tab, "Timeouts")
  enter(tab, "Deadline (ms)", "1000")
  expect tab.texts(css(".remedies small")) == [
    "Still needs 1,492 ms",
    "Still needs 1,880 ms",
    "Still needs 2,024 ms",
    "Fits, with no headroom",
  ]
  tab.click(css("span", text: "Drop a retry from “Checkout page”"))
  expect tab.texts(css(".conflict b")) == ["1,492 ms"]
  tab.click(css("span", text: "Raise the deadline to 1,492 ms"))
  expect tab.texts(css(".offer b")) == ["1.00×"] and tab.value("Deadline (ms)") == "1492"
}

// B's worst wait of 2 × 20 + 30 just fits in A's timeout, and that just fits the deadline.
fn snug_plan() -> Plan {
  child = node("B", 20, timeout: 20, retries: 1, pause: 30)
  Plan { deadline: 80, tree: node("A", 10, timeout: 80, children: [child]) }
}

test "timeouts that fit with nothing to spare aren't a problem" {
  tab = open_plan(snug_plan())
  show_report(tab, "Timeouts")
  expect tab.texts(css(".findings > *")) == [
    "Your timeouts fit",
    "Each covers every retry and pause beneath it. At worst the page takes 80 ms, which is within the deadline.",
  ]
  expect call_cells(tab, "A") == ["A", "80 ms", "80 ms", "1 × 80", "80 of 80"]
  expect share(tab, "tbody tr:nth-child(2) .gauge i", "width", 80) == 70
  expect tab.count(css(".gauge.over")) == 0 and tab.count(css("[role=tab] .tag")) == 0
  tab.click(css(".budget .link", text: "A"))
  expect tab.has_text(css(".fit"), "this timeout has 0 ms to spare.")
}

test "a top call that can miss the deadline is a problem, though no timeout is too short" {
  var plan = snug_plan()
  plan.tree.call.timeout = 81
  tab = open_plan(plan)
  show_report(tab, "Timeouts")
  expect tab.texts(css("[role=tab] .tag")) == ["1 problem"]
  expect tab.texts(css(".findings > *")) == [
    "Your timeouts don't fit",
    "Each covers every retry and pause beneath it. At worst the page takes 81 ms, which is 1 ms past the deadline.",
  ]
}

test "a conflict marks the calls that overrun, and dropping pauses is a way out" {
  tab = open_plan(Plan { ..snug_plan(), deadline: 70 })
  show_report(tab, "Timeouts")
  expect tab.texts(css(".budget .gauge.over")) == ["80 of 70"]
  tab.click(css("span", text: "Drop the pauses from “B”"))
  expect call_cells(tab, "B") == ["B", "20 ms", "28 ms", "2 × 28", "56 of 70"]
}

test "a conflict that no single change would end offers no way out" {
  tab = open_plan(Plan { deadline: 60_000, tree: node("A", 60_000, children: [node("B", 1)]) })
  show_report(tab, "Timeouts")
  expect tab.texts(css(".conflict b")) == ["60,001 ms"] and tab.count(css(".remedies")) == 0
}

test "the proposal says how many services would tolerate less, if any" {
  tab = open_tab("/")
  show_report(tab, "Timeouts")
  warning = "16 services would tolerate less than now. See Weak spots."
  expect tab.texts(css(".weakened")) == [warning]
  tab.click("Heal all")
  expect tab.texts(css(".weakened")) == [warning]
  tab.click("Use these timeouts")
  expect tab.count(css(".weakened")) == 0

  // A timeout of 59 ms tolerates 5×, as the proposed 50 ms does.
  for (timeout, warnings) in [(59, 0), (60, 1)] {
    show_plan(tab, Plan { deadline: 900, tree: node("A", 10, timeout: timeout) })
    expect tab.count(css(".weakened")) == warnings
  }
}

test "“Use these timeouts” goes by an entry that's still being typed" {
  tab = open_tab("/")
  show_report(tab, "Timeouts")
  tab.type("Deadline (ms)", "5298")
  tab.click("Use these timeouts")
  expect saved_plan(tab).deadline == 5298
  expect ["Checkout page", "Take payment", "Score risk"].map(name => call_cells(tab, name)[1])
    == ["2,599 ms", "420 ms", "60 ms"]
}
