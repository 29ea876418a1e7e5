import test_tabs { BrowserTab, css, open_tab }
import ../rules/examples
import ../rules/plan { Plan }
import ../rules/samples { node }
import ./driving { download_and_reopen, enter, open_plan, select, show_report }
import ./reading { call_cells, headline, row_part, saved_call, saved_plan }

with test_tabs

const field = "Slowest normal work (ms)"

fn checkout_with(name: Str, slowest: Str) -> BrowserTab {
  tab = open_tab("/")
  select(tab, name)
  enter(tab, field, slowest)
  tab
}

test "the proposal leaves a service its slowest normal work, if that's more than its multiple" {
  tab = checkout_with("Check session", "40")
  show_report(tab, "Timeouts")
  expect tab.has_text(
    css(".offer"),
    "1.35× its usual time, or its slowest normal work if that's more,",
  )
  expect (call_cells(tab, "Checkout page")[2], call_cells(tab, "Check session")[..3])
    == ("1,944 ms", ["Check session", "100 ms", "40 ms"])

  enter(tab, field, "120")
  expect tab.texts(css(".offer b")) == ["1.20×"]
  expect call_cells(tab, "Check session")[1..3] == ["20 short 100 ms", "120 ms"]
  expect tab.has_text(css(".fit"), "may need 120 ms, so this timeout is 20 ms too short.")

  for text in ["5", ""] {
    enter(tab, field, text)
    expect tab.texts(css(".offer b")) == ["1.40×"]
      and call_cells(tab, "Check session")[1..3] == ["100 ms", "17 ms"]
  }

  expect saved_plan(tab) == examples.checkout()
}

test "the Timeline marks the timeout, but goes by usual work, as a slow fault does" {
  tab = checkout_with("Check session", each("40", "120"))
  expect headline(tab) == "The shopper gets an error after 2,100 ms"
  expect tab.texts(css(".costs dd"))[0] == "66"
  expect tab.count(css(row_part(tab, "Check session", ".too-short")))
    == if tab.value(field) == "120" { 1 } else { 0 }

  tab.click("Close the call")
  tab.click("Heal all")
  tab.click("Identity: Slow")
  tab.type("Slowdown of Identity", "8")
  expect headline(tab) == "The shopper gets the whole page after {348 + 7 * 12} ms"
}

test "a slowest normal work that's out of range is refused, and doesn't blank the field" {
  tab = checkout_with("Check session", "60000")
  for text in ["60001", "-1", "1.5"] {
    enter(tab, field, text)
    tab.focus("Retries")
    expect saved_call(tab, "Check session").slowest_work == 60_000 and tab.value(field) == "60000"
  }

  enter(tab, field, "0")
  expect saved_call(tab, "Check session").slowest_work == 0 and tab.value(field) == "0"
}

// The card is asked 8 times, and each takes 120 ms more than in the usual 3,084.
test "a slowest normal work can make a conflict" {
  tab = checkout_with("Authorize card", "200")
  show_report(tab, "Timeouts")
  expect tab.texts(css(".conflict b")) == ["4,044 ms"]
  expect tab.texts(css(".spending li > span"))[..2] == ["Authorize card, 8 attempts", "1,600 ms"]
  expect tab.texts(css(".remedies small")).last() == "Fits, with no headroom"
}

test "a longer deadline says so if it leaves headroom" {
  tab = open_plan(Plan { deadline: 20, tree: node("A", 10, slowest_work: 30) })
  show_report(tab, "Timeouts")
  expect tab.texts(css(".remedies small")) == ["Fits, with 3.00× the usual time"]
  tab.click(css("span", text: "Raise the deadline to 30 ms"))
  expect tab.texts(css(".offer b")) == ["3.00×"]
}

test "a slowest normal work is undone, saved, downloaded and opened" {
  tab = checkout_with("Check session", "40")
  tab.click("Undo")
  expect tab.value(field) == ""
  tab.click("Redo")
  tab.reload()
  download_and_reopen(tab)
  select(tab, "Check session")
  expect tab.value(field) == "40"
}
