// What becomes of a fault when its service is renamed, or is left with no calls.
import test_tabs { css, open_tab }
import ../rules/examples
import ../rules/plan_text { write_plan }
import ./reading { attempts, choose_file, enter, headline, messages, saved_plan, select }

with test_tabs

const fraud_is_gone = "Nothing calls “Fraud” now, so its fault is gone."

test "a fault goes with its service's only call, and one Undo takes back both" {
  tab = open_tab("/")
  select(tab, "Score risk")
  enter(tab, "Service", "Fraud check")
  expect tab.texts(css("[data-call='16'] :is(.service, .tag)")) == ["Fraud check", "20× slow"]
  expect attempts(tab, 16) == "24" and headline(tab) == "The shopper gets an error after 2,100 ms"
  expect messages(tab).is_empty()

  tab.click("Undo")
  expect tab.texts(css("[data-call='16'] :is(.service, .tag)")) == ["Fraud", "20× slow"]
  expect tab.is_disabled("Undo") and messages(tab).is_empty()
}

test "a call that joins a service fares as that one does, and its old fault is reported" {
  tab = open_tab("/")
  select(tab, "Score risk")
  enter(tab, "Service", "Catalog")
  expect headline(tab) == "The shopper gets the whole page after 348 ms"
  expect saved_plan(tab).faults.is_empty() and messages(tab) == [fraud_is_gone]
}

test "a removal reports the fault that it takes" {
  tab = open_tab("/")
  select(tab, "Take payment")
  tab.click("Remove")
  expect saved_plan(tab).faults.is_empty() and messages(tab) == [fraud_is_gone]
}

test "a fault stays with the calls that still use its service" {
  tab = open_tab("/")
  tab.click("Heal all")
  tab.click("Catalog: Down")
  select(tab, "Live prices")
  enter(tab, "Service", "Prices")
  expect tab.texts(css(".about:has(.fault) .service")) == ["Catalog", "Catalog"]
  expect tab.texts(css(".about .fault")) == ["down", "down"] and messages(tab).is_empty()
}

test "a file with a fault on a misspelled service is refused" {
  tab = open_tab("/")
  tab.click("Download")
  text = tab.downloads()[0].body.utf8_lossy()
  tab.click("Heal all")
  healed = saved_plan(tab)
  choose_file(tab, text.replace(`"Fraud":`, `"Fruad":`).bytes)
  expect messages(tab)
    == ["That file couldn't be opened. It has a fault on “Fruad”, which nothing calls."]
  expect saved_plan(tab) == healed and not tab.is_visible(css("dialog"))

  choose_file(tab, text.replace(`"Fraud":`, `"fraud":`).bytes)
  tab.click("Replace without downloading")
  expect attempts(tab, 16) == "24"
}

test "a saved plan with a fault that nothing calls still opens, and says what it lost" {
  var plan = examples.checkout()
  plan.faults["Fruad"] = :down
  tab = open_tab("/")
  tab.store(:local, "plan", write_plan(plan))
  tab.reload()
  expect attempts(tab, 16) == "24"
  expect tab.texts(css(".alert")) == ["Nothing calls “Fruad” now, so its fault is gone."]

  enter(tab, "Deadline (ms)", "900")
  expect tab.count(css(".alert")) == 0 and messages(tab).is_empty()
  expect saved_plan(tab).faults == examples.checkout().faults
}
