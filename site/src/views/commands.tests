import test_tabs { css, open_tab }
import ../rules/examples
import ./driving { choose_new, open_plan, select }
import ./reading { attempts, saved_plan }

with test_tabs

test "undoing a removal brings back the calls and their faults" {
  tab = open_tab("/")
  select(tab, "Place the order")
  tab.click("Remove")
  tab.press("ctrl+z")
  expect attempts(tab, "Score risk") == "24" and tab.is_disabled("Undo")
  tab.click("Redo")
  expect attempts(tab, "Score risk") == "" and tab.is_disabled("Redo")
}

test "a whole slide is one step, and a slide after an undo is another" {
  tab = open_tab("/")
  for _ in 0..2 {
    for times in ["19", "12", "4"] { tab.type("Slowdown of Fraud", times) }
    tab.click("Undo")
    expect tab.value("Slowdown of Fraud") == "20" and tab.is_disabled("Undo")
  }
}

test "Escape closes the help, and then the call" {
  tab = open_tab("/")
  select(tab, "Score risk")
  tab.click("How it works")
  expect tab.is_visible("How a request plays out")
  tab.press("escape")
  expect not tab.is_visible("How a request plays out") and tab.is_visible("Its caller")
  tab.click("Retries")
  tab.press("escape")
  expect tab.is_visible("Break something")
}

test "undo goes back 200 changes, and no further" {
  set_time_limit(5m)
  tab = open_plan(examples.single_call())
  tab.focus("Deadline (ms)")
  for _ in 0..201 { tab.press("up") }
  expect tab.value("Deadline (ms)") == "2201"

  tab.focus("Undo")
  for _ in 0..200 { tab.press("ctrl+z") }
  expect tab.value("Deadline (ms)") == "2001" and tab.is_disabled("Undo")
}

test "a change that changes nothing leaves nothing to undo" {
  tab = open_tab("/")
  tab.click(css(".incidents button:first-child"))
  choose_new(tab, "Start with the example checkout")
  expect tab.is_disabled("Undo") and tab.count(css(".toast")) == 0
}

test "a slide of another slider is another step, and so is going back to the first" {
  set_time_limit(120s)
  tab = open_tab("/")
  tab.click("Catalog: Slow")
  for (service, presses) in [("Fraud", 3), ("Catalog", 2), ("Fraud", 2)] {
    for _ in 0..presses { tab.press_in("Slowdown of {service}", "right") }
  }

  for slowdowns in [("25", "12"), ("23", "12"), ("23", "10"), ("20", "10")] {
    expect (tab.value("Slowdown of Fraud"), tab.value("Slowdown of Catalog")) == slowdowns
    tab.click("Undo")
  }

  expect saved_plan(tab) == examples.checkout() and tab.is_disabled("Undo")
}
