// What becomes of a fault when its service is renamed, or is left with no calls.
import test_tabs { css, open_tab, role, wait }
import ../rules/examples
import ../rules/plan { Plan }
import ../rules/samples { node }
import ./driving { choose_file, choose_new, download, enter, open_plan, select }
import ./reading { attempts, headline, messages, row_texts, saved_plan }

with test_tabs

const fraud_is_gone = "Nothing calls “Fraud” now, so its fault is gone."

test "a fault goes with its service's only call, and one Undo takes back both" {
  tab = open_tab("/")
  select(tab, "Score risk")
  enter(tab, "Service", "Fraud check")
  expect row_texts(tab, "Score risk", ":is(.service, .tag)") == ["Fraud check", "20× slow"]
  expect attempts(tab, "Score risk") == "24"
    and headline(tab) == "The shopper gets an error after 2,100 ms"
  expect messages(tab).is_empty()

  tab.click("Undo")
  expect row_texts(tab, "Score risk", ":is(.service, .tag)") == ["Fraud", "20× slow"]
  expect tab.is_disabled("Undo") and messages(tab).is_empty()
}

test "a call that joins a service fares as that one does, and its old fault is reported" {
  tab = open_tab("/")
  select(tab, "Score risk")
  enter(tab, "Service", "Catalog")
  expect headline(tab) == "The shopper gets the whole page after 348 ms"
  expect saved_plan(tab).faults.is_empty() and messages(tab) == [fraud_is_gone]
}

test "a removal reports the fault that it takes" {
  tab = open_tab("/")
  select(tab, "Take payment")
  tab.click("Remove")
  expect saved_plan(tab).faults.is_empty() and messages(tab) == [fraud_is_gone]
}

test "a call that's picked into a marked service takes on that fault, and names its old one" {
  tab = open_tab("/")
  tab.click("Loyalty: Hung")
  select(tab, "Score risk")
  tab.type("Service", "loy")
  tab.click(role(:option, "Loyalty"))
  expect row_texts(tab, "Score risk", ".tag") == ["hung"] and messages(tab) == [fraud_is_gone]
}

test "one message names every fault that a removal takes" {
  tab = open_tab("/")
  tab.click("Payments: Down")
  tab.click("Catalog: Down")
  select(tab, "Take payment")
  tab.click("Remove")
  expect messages(tab) == ["Nothing calls “Fraud” and “Payments” now, so their faults are gone."]
}

test "the largest removal names all 198 of its faults" {
  set_time_limit(120s)
  leaves = List.filled_by(198, index => node("Store {index}", 1))
  var plan = Plan { deadline: 900, tree: node("A", 1, children: [node("B", 1, children: leaves)]) }
  for leaf in leaves { plan.faults[leaf.call.service] = :down }
  tab = open_plan(plan)
  select(tab, "B")
  tab.click("Remove")
  message = messages(tab).join("")
  expect leaves.all(leaf => message.contains("“{leaf.call.service}”"))
}

test "a rename that's refused keeps the fault, and a replaced plan's faults aren't reported" {
  tab = open_tab("/")
  select(tab, "Score risk")
  enter(tab, "Service", " ")
  expect saved_plan(tab) == examples.checkout()
  choose_new(tab, "Start with one call")
  expect messages(tab).sorted() == [
    "Every call needs a name and a service.",
    "The plan was replaced. Undo brings back the one before.",
  ]
}

test "a fault stays with the calls that still use its service" {
  tab = open_tab("/")
  tab.click("Heal all")
  tab.click("Catalog: Down")
  select(tab, "Live prices")
  enter(tab, "Service", "Prices")
  expect tab.texts(css(".about:has(.fault) .service")) == ["Catalog", "Catalog"]
  expect tab.texts(css(".about .fault")) == ["down", "down"] and messages(tab).is_empty()
}

test "a file with a fault on a misspelled service is refused" {
  tab = open_tab("/")
  text = download(tab)
  tab.click("Heal all")
  healed = saved_plan(tab)
  choose_file(tab, text.replace(`"Fraud":`, `"Fruad":`).bytes)
  expect messages(tab)
    == ["That file couldn't be opened. It has a fault on “Fruad”, which nothing calls."]
  expect saved_plan(tab) == healed and not tab.is_visible(css("dialog"))

  choose_file(tab, text.replace(`"Fraud":`, `"fraud":`).bytes)
  tab.click("Replace without downloading")
  expect attempts(tab, "Score risk") == "24"
}

test "a saved plan with a fault that nothing calls still opens, and says what it lost" {
  var plan = examples.checkout()
  plan.faults["Fruad"] = :down
  tab = open_plan(plan)
  tab.reload()
  expect attempts(tab, "Score risk") == "24"
  expect tab.texts(css(".alert")) == ["Nothing calls “Fruad” now, so its fault is gone."]

  enter(tab, "Deadline (ms)", "900")
  expect tab.count(css(".alert")) == 0 and messages(tab).is_empty()
  expect saved_plan(tab).faults == examples.checkout().faults
}

fn shop_file(marks: Str) -> Text {
  `{"deadline": 1000, "faults": {`
    + marks
    + `},`
    + ` "tree": {"call": {"name": "Page", "service": "Shop"}}}`
}

test "a file that marks a service twice is refused, even if the marks agree" {
  tab = open_tab("/")
  for marks in [
    `"Shop": "down", "shop": {"slow": 2}`,
    `"shop": {"slow": 2}, "Shop": "down"`,
    `"Shop": "down", "shop": "healthy"`,
    `"Shop": "down", "shop": "down"`,
  ] {
    choose_file(tab, shop_file(marks).bytes)
    expect messages(tab) == ["That file couldn't be opened. It marks “Shop” more than once."]
    expect saved_plan(tab) == examples.checkout() and tab.is_disabled("Undo")
    wait(1m)
  }

  choose_file(tab, shop_file(`"shop": "down"`).bytes)
  expect headline(tab) == "The shopper gets an error after 1 ms"
}
