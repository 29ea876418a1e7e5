import test_tabs { css, open_tab }
import ./views/reading { attempts, enter, select }

with test_tabs

test "the plan outlasts a reload" {
  tab = open_tab("/")
  select(tab, "Score risk")
  enter(tab, "Retries", "3")
  tab.reload()
  expect attempts(tab, 16) == "32"
}

test "two tabs keep each other's changes, and neither can undo the other's" {
  (first, second) = (open_tab("/"), open_tab("/"))
  select(first, "Score risk")
  select(second, "Take payment")
  second.type("Retries", "2")
  enter(first, "Retries", "3")
  second.press("enter")
  expect (attempts(first, 16), attempts(second, 16)) == ("48", "48")
  expect first.is_disabled("Undo")

  second.click("Remove")
  expect first.is_visible("Break something")
}

test "a saved plan that can't be read is reported" {
  tab = open_tab("/")
  tab.store(:local, "plan", "not a plan")
  tab.reload()
  expect tab.has_text(css(".alert"), "couldn't be read") and attempts(tab, 16) == "24"
}

test "the page still works when nothing can be saved" {
  tab = open_tab("/")
  tab.set_storage_full(true)
  tab.click("Heal all")
  expect attempts(tab, 16) == "1"
}
