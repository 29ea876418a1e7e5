import test_tabs { open_tab }
import ./reading { attempts, select }

with test_tabs

test "undoing a removal brings back the calls and their faults" {
  tab = open_tab("/")
  select(tab, "Place the order")
  tab.click("Remove")
  tab.press("ctrl+z")
  expect attempts(tab, 16) == "24" and tab.is_disabled("Undo")
  tab.click("Redo")
  expect attempts(tab, 16) == "" and tab.is_disabled("Redo")
}

test "a whole slide is one step, and a slide after an undo is another" {
  tab = open_tab("/")
  for _ in 0..2 {
    for times in ["19", "12", "4"] { tab.type("Slowdown of Fraud", times) }
    tab.click("Undo")
    expect tab.value("Slowdown of Fraud") == "20" and tab.is_disabled("Undo")
  }
}

test "Escape closes the help, and then the call" {
  tab = open_tab("/")
  select(tab, "Score risk")
  tab.click("How it works")
  expect tab.is_visible("How a request plays out")
  tab.press("escape")
  expect not tab.is_visible("How a request plays out") and tab.is_visible("Its caller")
  tab.click("Retries")
  tab.press("escape")
  expect tab.is_visible("Break something")
}
