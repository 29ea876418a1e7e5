import test_tabs { css, open_tab }
import ./rules/calls { Call, CallTree }
import ./rules/plan { Plan }
import ./rules/plan_text { write_plan }
import ./views/reading { attempts, cells, enter, select, show_report }

with test_tabs

test "the plan outlasts a reload" {
  tab = open_tab("/")
  select(tab, "Score risk")
  enter(tab, "Retries", "3")
  tab.reload()
  expect attempts(tab, 16) == "32"
}

test "two tabs keep each other's changes, and neither can undo the other's" {
  (first, second) = (open_tab("/"), open_tab("/"))
  select(first, "Score risk")
  select(second, "Take payment")
  second.type("Retries", "2")
  enter(first, "Retries", "3")
  second.press("enter")
  expect (attempts(first, 16), attempts(second, 16)) == ("48", "48")
  expect first.is_disabled("Undo")

  second.click("Remove")
  expect first.is_visible("Break something")
}

test "a saved plan that can't be read is reported" {
  tab = open_tab("/")
  tab.store(:local, "plan", "not a plan")
  tab.reload()
  expect tab.has_text(css(".alert"), "couldn't be read") and attempts(tab, 16) == "24"
}

test "the page still works when nothing can be saved" {
  tab = open_tab("/")
  tab.set_storage_full(true)
  tab.click("Heal all")
  expect attempts(tab, 16) == "1"
}

// It has 200 calls on 10 levels, and each one times out 10 times.
fn largest_plan() -> Plan {
  call = Call {
    name: "Ask",
    service: "Relay",
    work: 60_000,
    timeout: 1,
    retries: 9,
    pause: 60_000,
    backoff: :doubling,
    need: :optional,
  }

  leaves = List.filled(191, CallTree { call: Call { ..call, service: "Store" } })
  var tree = CallTree { call, children: leaves }
  for _ in 2..10 { tree = CallTree { call, children: [tree] } }

  tree.call.need = :required
  var plan = Plan { deadline: 60_000, traffic: 1_000_000, tree }
  plan.set_health("Store", :slow(100))
  plan
}

test "the largest plan is counted exactly in every report" {
  set_time_limit(120s)
  tab = open_tab("/")
  tab.store(:local, "plan", write_plan(largest_plan()))
  expect attempts(tab, 3) == "10,000"
  expect tab.texts(css(".costs dd"))[0] == "1,911,111,111,110"
  show_report(tab, "Load")
  expect cells(tab, 0)[2..4] == ["1,910,000,000,000", "1,910,000,000,000,000,000"]
  show_report(tab, "Timeouts")
  expect tab.texts(css(".conflict b")) == ["{(521 * 60_000 * 191_111_111_111).with_commas()} ms"]
}

test "every report fits a phone" {
  tab = open_tab("/")
  tab.resize(360, 740)
  for name in ["Timeouts", "Load", "Timeline"] {
    show_report(tab, name)
    expect not tab.overflows_horizontally(css("html"))
  }
}

test "the rows' timelines line up with the axis, however deep they are" {
  tab = open_tab("/")
  for width in [1400, 390] {
    tab.resize(width, 1600)
    (axis, row) =
      (tab.bounding_box(css(".axis .strip")), tab.bounding_box(css("[data-call='10'] .strip")))
    expect (row.x, row.width) == (axis.x, axis.width)
  }
}

test "random clicks and keys don't break the page" {
  set_time_limit(120s)
  open_tab("/").run_random_steps(80)
}
