import test_tabs { css, open_tab, role }
import ../rules/plan { Plan }
import ../rules/plan_text { read_plan, write_plan }
import ../rules/samples { node }
import ./driving { enter, open_plan, select, show_report }
import ./reading { attempts, headline, row_texts }

with test_tabs

test "retries, pauses and timeouts change the counts and the worst wait" {
  tab = open_tab("/")
  select(tab, "Score risk")
  enter(tab, "Retries", "4")
  expect attempts(tab, "Score risk") == "40"
  enter(tab, "Pause (ms)", "10")
  expect tab.texts(css(".fit")) == [
    "One attempt may need 30 ms, so this timeout has 120 ms to spare. At worst, the caller waits 900 ms in all.",
  ]

  tab.type("Later pauses", "Stay equal")
  enter(tab, "Timeout (ms)", "25")
  expect tab.texts(css(".fit")) == [
    "One attempt may need 30 ms, so this timeout is 5 ms too short. At worst, the caller waits 165 ms in all.",
  ]
}

test "a fallback rescues the page, and takes its own time" {
  tab = open_tab("/")
  select(tab, "Score risk")
  tab.click("Fraud: Down")
  tab.type("If every attempt fails", "Use a fallback")
  enter(tab, "Fallback", "simple rules")
  enter(tab, "Fallback takes (ms)", "7")
  expect headline(tab) == "The shopper gets a reduced page after {348 - 30 + 63 + 7} ms"
  expect tab.texts(css(".missing")) == ["The page uses simple rules in place of “Score risk”."]
}

test "own work and the order of calls change the shopper's wait" {
  tab = open_tab("/")
  tab.click("Heal all")
  select(tab, "Load basket")
  tab.type("Then calls", "In sequence")
  enter(tab, "Own work (ms)", "9")
  expect headline(tab) == "The shopper gets the whole page after {348 + 10 + 20 + 1} ms"
}

test "a number out of range and a blank name are turned down" {
  tab = open_tab("/")
  select(tab, "Score risk")
  for (field, text) in [
    ("Retries", "10"), ("Retries", "1.5"), ("Timeout (ms)", "0"), ("Timeout (ms)", ""),
    ("Call", " "), ("Service", " "),
  ] {
    enter(tab, field, text)
  }

  expect row_texts(tab, "Score risk", ":is(.name, .service, .limit)")
    == ["Score risk", "Fraud", "3 × 150 ms"]
  expect (tab.value("Call"), tab.value("Service")) == ("Score risk", "Fraud")
  expect tab.has_text(css(".toast:last-child"), "Every call needs a name and a service.")
}

test "a name of only a zero-width space doesn't cost the saved plan" {
  tab = open_tab("/")
  select(tab, "Score risk")
  enter(tab, "Retries", "3")
  enter(tab, each("Call", "Service"), "\u{200b}")
  tab.reload()
  expect row_texts(tab, "Score risk", ":is(.name, .service, .limit)")
    == ["Score risk", "Fraud", "4 × 150 ms"]
}

// Spaces, invisible characters, and text that means something in JSON or in JavaScript.
const odd_texts: List<Text> = [
  "", " ", "\u{85}", "\u{a0}", "\u{2003}", "\u{2028}", "\u{3000}", "\u{feff}", "\u{200b}",
  "\u{200d} \u{2060}", "\u{ad}", "\u{200e}", "\u{7f}", "\u{301}", "\u{1f6d2}", `"\`, "__proto__",
]

test "whatever is typed in a text field, the page can read back what it saves" {
  set_time_limit(120s)
  tree = node("A", 1, children: [node("B", 1, need: :fallback)])
  tab = open_plan(Plan { deadline: 900, tree })
  select(tab, "B")
  for field in ["Call", "Service", "Fallback"] {
    for text in odd_texts {
      enter(tab, field, text)
      saved = tab.stored(:local, "plan") else panic("the plan is saved")
      expect write_plan(read_plan(saved)) == saved
    }
  }
}

test "an entry that's left for another call goes to the call that it was typed for" {
  tab = open_tab("/")
  select(tab, "Score risk")
  tab.type("Retries", "0")
  select(tab, "Check session")
  expect attempts(tab, "Score risk") == "8" and tab.value("Retries") == "1"
  tab.type("Service", "Login")
  select(tab, "Score risk")
  expect row_texts(tab, "Check session", ".service") == ["Login"]
    and tab.value("Service") == "Fraud"
}

test "a call can move to another service, and a service with no calls loses its fault" {
  tab = open_tab("/")
  select(tab, "Score risk")
  enter(tab, "Service", "catalog")
  expect tab.value("Service") == "Catalog"
  tab.type("Service", "loy")
  tab.click(role(:option, "Loyalty"))
  expect row_texts(tab, "Score risk", ".service") == ["Loyalty"]
  tab.click("Close the call")
  expect tab.is_disabled("Heal all")
}

test "a stray space doesn't make a second service that looks like the first" {
  tab = open_tab("/")
  tab.click("Heal all")
  tab.click("Card network: Down")
  select(tab, "Check session")
  enter(tab, "Service", "Card  network")
  expect row_texts(tab, "Check session", ".tag") == ["down"]
}

test "a service that's respelled keeps its fault" {
  tab = open_tab("/")
  select(tab, "Score risk")
  enter(tab, "Service", "FRAUD")
  expect row_texts(tab, "Score risk", ":is(.service, .tag)") == ["FRAUD", "20× slow"]
}

test "the top call can't be made optional" {
  tab = open_tab("/")
  select(tab, "Check session")
  expect tab.is_visible("If every attempt fails")
  select(tab, "Checkout page")
  expect not tab.is_visible("If every attempt fails")
}

test "the Service field follows an undo, after typing in it that changed nothing" {
  tab = open_tab("/")
  select(tab, "Score risk")
  enter(tab, "Service", "Risk")
  tab.press("x")
  tab.press("backspace")
  tab.click("Undo")
  expect row_texts(tab, "Score risk", ".service") == ["Fraud"] and tab.value("Service") == "Fraud"
}

test "every field shows the plan once it's left, whatever was typed and taken back" {
  set_time_limit(120s)
  tab = open_tab("/")
  select(tab, "Points earned")
  for field in [
    "Call",
    "Service",
    "Own work (ms)",
    "Slowest normal work (ms)",
    "Timeout (ms)",
    "Retries",
    "Pause (ms)",
    "Fallback",
    "Fallback takes (ms)",
    "Deadline (ms)",
    "Shoppers a second",
  ] {
    if field == "Shoppers a second" { show_report(tab, "Load") }
    before = tab.value(field)
    enter(tab, field, "7")
    tab.press("1")
    tab.press("backspace")
    tab.click("Undo")
    expect tab.value(field) == before
  }
}

test "leaving the Service field stores what's typed, and closes its list" {
  tab = open_tab("/")
  select(tab, "Score risk")
  tab.type("Service", "Ca")
  expect tab.is_visible(role(:option, "Catalog"))
  tab.press("tab")
  expect not tab.is_visible(role(:option, "Catalog"))
  expect row_texts(tab, "Score risk", ".service") == ["Ca"]
}
