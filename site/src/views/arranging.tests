import test_tabs { BrowserTab, css, open_tab }
import ../rules/editing
import ../rules/plan { Plan }
import ../rules/samples { chain, node }
import ./driving { enter, open_plan, select, show_plan }
import ./reading { attempts, headline, messages, row_part, saved_call, saved_plan }

with test_tabs

test "a new call is ready to be named, and its time counts" {
  tab = open_tab("/")
  tab.click("Heal all")
  select(tab, "Check session")
  tab.click("Add call inside")
  expect tab.is_focused("Call") and tab.value("Call") == ""
  enter(tab, "Call", "Read token")
  tab.click("Add call after")
  expect tab.texts(css(".timeline .name"))[1..5]
    == ["Check session", "Read token", "New call", "Load basket"]
  expect headline(tab) == "The shopper gets the whole page after 388 ms"
}

test "a new call doesn't join a service that's already there" {
  tab = open_tab("/")
  select(tab, "Score risk")
  enter(tab, "Service", "Service 24")
  tab.click("Service 24: Down")
  tab.click("Add call after")
  expect tab.value("Service") != "Service 24" and tab.count(css(".timeline .tag.fault")) == 1
}

test "a call that's moved out of a retrying caller is attempted less often" {
  tab = open_tab("/")
  select(tab, "Score risk")
  tab.click("Move out of its caller")
  expect attempts(tab, "Score risk") == "12"
  tab.click("Nest in the call above")
  expect (attempts(tab, "Score risk"), attempts(tab, "Authorize card")) == ("24", "8")
  tab.click("Move up")
  expect attempts(tab, "Authorize card") == "0" and tab.is_disabled("Move up")
}

test "a call is nested by dragging it onto another" {
  tab = open_tab("/")
  tab.click("Heal all")
  tab.drag(css(row_part(tab, "Check session", ".name")), css(row_part(tab, "Load basket", ".name")))

  // The session is now checked beside the basket's slower calls.
  expect headline(tab) == "The shopper gets the whole page after 336 ms"
}

test "removing a call removes those beneath it, and their faults" {
  tab = open_tab("/")
  select(tab, "Place the order")
  tab.click("Remove")
  expect headline(tab) == "The shopper gets the whole page after {348 - 167} ms"
  expect tab.is_disabled("Heal all")
}

test "nothing can be put beside the top call, and it can't be removed" {
  tab = open_tab("/")
  select(tab, "Checkout page")
  expect tab.is_disabled("Remove") and tab.is_disabled("Add call after")
  select(tab, "Check session")
  expect tab.is_disabled("Move out of its caller")
  tab.press("alt+shift+left")
  expect tab.has_text(css(".toast"), "The top call is the page itself")
}

test "an eleventh level is refused, with the reason" {
  tab = open_tab("/")
  select(tab, "Score risk")
  for _ in 5..=11 { tab.click("Add call inside") }

  expect tab.has_text(css(".toast"), "Calls can be nested at most 10 levels deep.")
  expect tab.count(css("[data-call]")) == 24 + 6
}

// A chain from L1 down, with enough other calls in L1 to make up the count.
fn deep_plan(levels: Int, count: Int) -> Plan {
  var tree = chain(levels, level => node("L{level}", 1).call, [node("L{levels}", 1)])
  for index in levels..count { tree.children.push(node("Other {index}", 1)) }

  tree.number_calls()
  Plan { deadline: 1000, tree }
}

// Types on, wherever the cursor is.
fn type_new(tab: BrowserTab) {
  for letter in ["N", "e", "w"] { tab.press(letter) }
}

test "typing after a refused addition renames no call" {
  set_time_limit(120s)
  (plan, button, reason) = each(
    (deep_plan(10, 10), "Add call inside", "Calls can be nested at most 10 levels deep."),
    (deep_plan(9, 200), "Add call inside", "An outline can have at most 200 calls."),
    (deep_plan(9, 200), "Add call after", "An outline can have at most 200 calls."),
  )

  tab = open_plan(plan)
  select(tab, "L{plan.tree.levels()}")
  tab.click(button)
  type_new(tab)
  tab.press("tab")
  expect messages(tab) == [reason] and saved_plan(tab) == plan
}

test "typing after an addition at the tenth level names the new call" {
  tab = open_plan(deep_plan(10, 10))
  select(tab, "L9")
  tab.click("Add call inside")
  type_new(tab)
  tab.press("enter")
  ninth =
    editing.find(saved_plan(tab).tree, saved_call(tab, "L9").id) else panic("L9 is still there")
  expect ninth.calls().map(call => call.name) == ["L9", "L10", "New"]
}

test "the cursor goes into a field just when a call is added, and then it's that call's name" {
  set_time_limit(5m)
  (levels, count) = each((9, 9), (10, 10), (10, 199), (10, 200))
  plan = deep_plan(levels, count)
  tab = open_tab("/")
  for (button, level) in [("Add call inside", levels + 1), ("Add call after", levels)] {
    for is_by_key in [false, true] {
      show_plan(tab, plan)
      select(tab, "L{levels}")
      tab.focus("Retries")
      if is_by_key { tab.press_in(button, "enter") } else { tab.click(button) }

      is_added = level <= 10 and count < 200
      expect saved_plan(tab).tree.calls().size == count + if is_added { 1 } else { 0 }
      if is_added {
        expect tab.is_focused("Call") and tab.texts(css(".inspector h2")) == ["New call"]
      } else {
        expect tab.count(css(":is(input, select):focus")) == 0
      }
    }
  }
}

test "a call that's moved down lets the next be made, and the keys undo and redo that" {
  tab = open_tab("/")
  select(tab, "Score risk")
  tab.click("Move down")
  moved = saved_plan(tab)
  expect tab.texts(css(".timeline .name"))[16..18] == ["Authorize card", "Score risk"]
  expect (attempts(tab, "Authorize card"), attempts(tab, "Score risk")) == ("8", "24")
  expect tab.texts(css(".costs dd"))[0] == "74"

  tab.press("ctrl+z")
  expect tab.texts(css(".timeline .name"))[16..18] == ["Score risk", "Authorize card"]
  expect attempts(tab, "Authorize card") == "0"
  tab.press("ctrl+shift+z")
  expect saved_plan(tab) == moved and attempts(tab, "Authorize card") == "8"
}
