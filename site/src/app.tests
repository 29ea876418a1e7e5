import test_tabs { css, open_tab }
import ./rules/calls { Call, CallTree, Millis }
import ./rules/plan { Plan }
import ./rules/plan_text { read_plan }
import ./rules/samples { chain, node }
import ./views/driving { choose_file, choose_new, enter, open_plan, select, show_plan, show_report }
import ./views/reading { attempts, call_cells, cells, headline, row_part, saved_plan }

with test_tabs

test "the plan outlasts a reload" {
  tab = open_tab("/")
  select(tab, "Score risk")
  enter(tab, "Retries", "3")
  tab.reload()
  expect attempts(tab, "Score risk") == "32"
}

test "two tabs keep each other's changes, and neither can undo the other's" {
  (first, second) = (open_tab("/"), open_tab("/"))
  select(first, "Score risk")
  select(second, "Take payment")
  second.type("Retries", "2")
  enter(first, "Retries", "3")
  second.press("enter")
  expect (attempts(first, "Score risk"), attempts(second, "Score risk")) == ("48", "48")
  expect first.is_disabled("Undo")

  second.click("Remove")
  expect first.is_visible("Break something")
}

test "a saved plan that can't be read is reported" {
  tab = open_tab("/")
  tab.store(:local, "plan", "not a plan")
  tab.reload()
  expect tab.has_text(css(".alert"), "couldn't be read") and attempts(tab, "Score risk") == "24"
}

test "the page still works when nothing can be saved" {
  tab = open_tab("/")
  tab.set_storage_full(true)
  tab.click("Heal all")
  expect attempts(tab, "Score risk") == "1"
}

// It has 200 calls on 10 levels, and each one times out 10 times.
fn largest_plan() -> Plan {
  call = Call {
    name: "Ask",
    service: "Relay",
    work: 60_000,
    timeout: 1,
    retries: 9,
    pause: 60_000,
    backoff: :doubling,
    need: :optional,
  }

  leaves = List.filled(191, CallTree { call: Call { ..call, service: "Store" } })
  var tree = chain(10, level => Call { ..call, name: "Level {level}" }, leaves)
  tree.call.need = :required
  var plan = Plan { deadline: 60_000, traffic: 1_000_000, tree }
  plan.set_health("Store", :slow(100))
  plan
}

test "the largest plan is counted exactly in every report" {
  set_time_limit(120s)
  tab = open_plan(largest_plan())
  expect attempts(tab, "Level 4") == "10,000"
  expect tab.texts(css(".costs dd"))[0] == "1,911,111,111,110"
  tab.click(css(row_part(tab, "Ask", ".name")))
  expect tab.name_of(css(".attempts")) == "The first 64 of its 10,000,000,000 attempts"
  show_report(tab, "Load")
  expect cells(tab, 0)[2..4] == ["1,910,000,000,000", "1,910,000,000,000,000,000"]
  show_report(tab, "Timeouts")
  expect tab.texts(css(".conflict b")) == ["{(521 * 60_000 * 191_111_111_111).with_commas()} ms"]
  show_report(tab, "Weak spots")
  expect cells(tab, 1)[2..] == ["Leaves with nothing", "Leaves with nothing"]
}

// The same outline, but with every number at its limit, and one service that takes all the load.
fn heaviest_plan() -> Plan {
  call = Call {
    ..largest_plan().tree.call,
    timeout: 60_000,
    need: :fallback,
    fallback_work: 60_000,
  }

  var tree = chain(10, _ => call, List.filled(191, CallTree { call }))
  tree.call.need = :required
  var plan = Plan { deadline: 60_000, traffic: 1_000_000, tree }
  plan.set_health("Relay", :slow(100))
  plan
}

// Each attempt has 100 minutes of work, and its caller waits 10 + 511 + 1 minutes in all. So the
// 111,111,110 attempts on the top 8 levels are held for 622 minutes, the billion on the next for
// 100 + 191 × 522, and the 1,910 billion on the last for 100. That's 290,871,111,110,420 minutes.
test "the heaviest plan's figures are exact in every report, even beyond 64 bits" {
  set_time_limit(120s)
  tab = open_plan(heaviest_plan())

  // A call's last attempt is sent after 520 minutes, and only the very first is sent in time.
  last_minute = 10 * (520 + 100) + 190 * 522
  expect tab.texts(css(".costs dd")) == [
    "1,911,111,111,110",
    "192,111,111,110 when healthy",
    "1,911,111,111,110",
    "1,911,111,111,109 sent too late",
    "{(last_minute * 60_000).with_commas()} ms",
    "{((last_minute - 1) * 60_000).with_commas()} ms after the shopper",
  ]

  show_report(tab, "Load")
  expect cells(tab, 0)[2..]
    == ["1,911,111,111,110", "1,911,111,111,110,000,000", "17,452,266,666,625,200,000,000", "100%"]

  // This one fits in 64 bits, but a float would still lose its last digits.
  enter(tab, "Shoppers a second", "499")
  expect cells(tab, 0)[4] == (290_871_111_110_420 * 60 * 499).with_commas()

  // The top call has no fallback, which saves a minute.
  show_report(tab, "Timeouts")
  expect tab.texts(css(".conflict b"))
    == ["{((522 * 191_111_111_111 - 1) * 60_000).with_commas()} ms"]

  // Every time here falls on a step.
  tab.type("Round to", "100 ms")
  expect tab.texts(css(".conflict b"))
    == ["{((522 * 191_111_111_111 - 1) * 60_000).with_commas()} ms"]
  show_report(tab, "Weak spots")
  expect cells(tab, 0) == [
    "Relay",
    "The page isn't whole even when healthy",
    "Leaves with nothing",
    "Leaves with nothing",
  ]
}

// It has 200 services on 10 levels. The last 191 are locked, and each has a slowest normal work.
fn widest_plan(slowest_work: Millis) -> Plan {
  stores = List.filled_by(191, index => {
    node(
      "Store {index}",
      2,
      timeout: 200 - index,
      retries: 1,
      slowest_work: slowest_work,
      is_locked: true,
    )
  })

  tree = chain(10, level => node("Relay {level}", 1, timeout: 60_000).call, stores)
  Plan { deadline: 60_000, tree }
}

test "200 services are each tried, and 191 locks are each kept or named" {
  set_time_limit(120s)
  tab = open_tab("/")
  show_report(tab, "Weak spots")
  show_plan(tab, widest_plan(10))
  expect tab.count(css("tbody tr")) == 200

  // Timeouts of 11 and 10 ms both tolerate 5×, so the one that's called first is first.
  expect cells(tab, 0) == ["Store 189", "5×", "Error", "Error"]
  expect cells(tab, 1)[..2] == ["Store 190", "5×"]

  // Each lock is tried twice, and each of the 9 relays has 5 ms of its own.
  show_report(tab, "Timeouts")
  expect call_cells(tab, "Relay 1")[2] == "{(191 * (200 + 10) + 9 * 5).with_commas()} ms"
  expect call_cells(tab, "Store 190")[2] == "5.00× inside 10 ms"

  // The locks' 40,110 ms and the last relay round up to 40,200, and each other relay adds a step.
  tab.type("Round to", "100 ms")
  expect (call_cells(tab, "Relay 1")[2], call_cells(tab, "Store 190")[2])
    == ("41,000 ms", "5.00× inside 10 ms")

  show_plan(tab, widest_plan(60_000))
  expect tab.count(css(".short-locks li")) == 191
}

test "every report fits a phone" {
  tab = open_tab("/")
  tab.resize(360, 740)
  for name in ["Timeouts", "Load", "Weak spots", "Timeline"] {
    show_report(tab, name)
    expect not tab.overflows_horizontally(css("html"))
  }
}

test "the rows' timelines line up with the axis, however deep they are" {
  tab = open_tab("/")
  for width in [1400, 390] {
    tab.resize(width, 1600)
    axis = tab.bounding_box(css(".axis .strip"))
    row = tab.bounding_box(css(row_part(tab, "Find warehouses", ".strip")))
    expect (row.x, row.width) == (axis.x, axis.width)
  }
}

test "random clicks and keys don't break the page" {
  set_time_limit(120s)
  open_tab("/").run_random_steps(80)
}

// This is the example in README.md.
const stock_file = `{"deadline": 1000, "faults": {"Stock": {"slow": 5}}, "tree": {`
  + `"call": {"name": "Page", "service": "Shop", "work": 10, "timeout": 250, "retries": 1}, `
  + `"children": [{"call": `
  + `{"name": "Check stock", "service": "Stock", "work": 40, "timeout": 100, "retries": 2}}]}}`

test "the README's example gives the figures that it shows" {
  tab = open_tab("/")
  choose_file(tab, stock_file.bytes)
  expect headline(tab) == "The shopper gets an error after 500 ms"
  expect (attempts(tab, "Page"), attempts(tab, "Check stock")) == ("2", "6")

  show_report(tab, "Timeouts")
  expect tab.texts(css(".offer b")) == ["3.82×"]
  expect cells(tab, 0)[..3] == ["Page", "60 short 250 ms", "498 ms"]
  expect cells(tab, 1)[..3] == ["Check stock", "100 ms", "153 ms"]

  tab.click("Use these timeouts")
  expect tab.is_visible("Your timeouts fit")
  expect headline(tab) == "The shopper gets an error after 938 ms"
  tab.type("Slowdown of Stock", "3")
  expect headline(tab) == "The shopper gets the whole page after 130 ms"

  // The file's own timeouts don't allow that.
  show_plan(tab, read_plan(stock_file))
  tab.type("Slowdown of Stock", "3")
  expect headline(tab) == "The shopper gets an error after 500 ms"
}

test "the README's steps lead to the plan in its file" {
  set_time_limit(120s)
  tab = open_tab("/")
  choose_new(tab, "Start with one call")
  enter(tab, "Deadline (ms)", "1000")
  select(tab, "Page")
  fields = ["Service", "Own work (ms)", "Timeout (ms)", "Retries"]
  for at, text in ["Shop", "10", "250", "1"] { enter(tab, fields[at], text) }

  tab.click("Add call inside")
  enter(tab, "Call", "Check stock")
  for at, text in ["Stock", "40", "100", "2"] { enter(tab, fields[at], text) }

  tab.click("Stock: Slow")
  tab.type("Slowdown of Stock", "5")
  expect saved_plan(tab) == read_plan(stock_file)
}
