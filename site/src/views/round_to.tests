import test_tabs { BrowserTab, css, open_tab }
import ../rules/examples
import ../rules/plan { Plan }
import ../rules/plan_text { write_plan }
import ../rules/samples { node }
import ./driving {
  choose_file, choose_new, download_and_reopen, enter, open_plan, select, show_report,
}
import ./reading { call_cells, cells, headline, messages, saved_plan }

with test_tabs

// It's left on Timeouts, with Page's form open.
fn one_call(work: Str) -> BrowserTab {
  tab = open_tab("/")
  choose_new(tab, "Start with one call")
  select(tab, "Page")
  enter(tab, "Own work (ms)", work)
  show_report(tab, "Timeouts")
  tab
}

fn round_to(tab: BrowserTab, step: Int) {
  show_report(tab, "Timeouts")
  tab.type("Round to", "{step} ms")
}

fn proposed(tab: BrowserTab) -> List<Text> { tab.texts(css(".budget tbody b")) }

test "the proposal is rounded up to the step that it names, and one's own timeout stays" {
  set_time_limit(120s)
  tab = one_call("12")
  expect tab.value("Round to") == "1"
  expect tab.texts(css(".timeouts-intro option"))
    == ["1 ms", "5 ms", "10 ms", "25 ms", "50 ms", "100 ms"]
  for (step, timeout) in [(5, 60), (10, 60), (25, 75), (50, 100), (100, 100), (1, 60)] {
    round_to(tab, step)
    expect cells(tab, 0)[1..4] == ["2,000 ms", "{timeout} ms", "1 × {timeout}"]
    expect tab.has_text(css(".offer"), "rounded up, in steps of {step} ms.") == (step > 1)
  }

  enter(tab, "Own work (ms)", "0")
  round_to(tab, 10)
  expect proposed(tab) == ["10 ms"]
}

test "Weak spots and “Use these timeouts” go by the step, and each change is undone" {
  set_time_limit(120s)
  tab = one_call("12")
  for (step, times) in [(25, 6), (50, 8)] {
    round_to(tab, step)
    show_report(tab, "Weak spots")
    expect cells(tab, 0)[..2] == ["Frontend", "100× → {times}× worse"]
  }

  show_report(tab, "Timeouts")
  tab.click("Use these timeouts")
  expect cells(tab, 0)[1] == "100 ms" and tab.is_disabled("These are in use")
  tab.click("Undo")
  expect cells(tab, 0)[1] == "2,000 ms" and tab.value("Round to") == "50"
  tab.click("Undo")
  expect cells(tab, 0)[1..3] == ["2,000 ms", "75 ms"] and tab.value("Round to") == "25"
  tab.click("Redo")
  expect tab.value("Round to") == "50"
}

test "the shopper's wait and the load go by the step" {
  set_time_limit(120s)
  tab = one_call("12")
  enter(tab, "Retries", "2")
  enter(tab, "Pause (ms)", "10")
  tab.click("Frontend: Hung")
  for (step, wait, in_flight) in [(25, 245, "45.0"), (1, 200, "36.0")] {
    round_to(tab, step)
    expect tab.has_text(css(".offer"), "gets an error after {wait} ms.")
    show_report(tab, "Load")
    expect cells(tab, 0)[4] == "1,200 → {in_flight}"
  }
}

test "a caller is rounded after the call inside it" {
  set_time_limit(120s)
  tab = one_call("8")
  tab.click("Add call inside")
  expect tab.value("Own work (ms)") == "20" and tab.value("Retries") == "0"
  expect proposed(tab) == ["140 ms", "100 ms"]
  round_to(tab, 25)
  expect proposed(tab) == ["150 ms", "100 ms"]
}

test "the step is saved, downloaded and opened, and a file with another is refused" {
  set_time_limit(120s)
  tab = one_call("12")
  round_to(tab, 25)
  tab.reload()
  show_report(tab, "Timeouts")
  expect tab.value("Round to") == "25"
  file = download_and_reopen(tab, start: "Start with the example checkout", meanwhile: () => {
    expect tab.value("Round to") == "1"
  })

  expect tab.value("Round to") == "25"

  before = saved_plan(tab)
  choose_file(tab, file.replace(`"round_to": 25`, `"round_to": 7`).bytes)
  expect messages(tab).first()
    == "That file couldn't be opened. The field “round_to” must be 1, 5, 10, 25, 50 or 100 ms."
  expect saved_plan(tab) == before and tab.value("Round to") == "25"
}

test "a step changes nothing else in the checkout, and an older file has 1 ms" {
  set_time_limit(120s)
  tab = open_tab("/")
  show_report(tab, "Timeouts")
  expect tab.value("Round to") == "1" and tab.texts(css(".offer b")) == ["1.40×"]
  expect call_cells(tab, "Check session")[..3] == ["Check session", "100 ms", "17 ms"]
  round_to(tab, 10)
  expect saved_plan(tab).tree == examples.checkout().tree
  expect headline(tab) == "The shopper gets an error after 2,100 ms"
  expect tab.texts(css(".costs dd"))[0] == "66"

  tab.click(css(".budget .link", text: "Check session"))
  enter(tab, "Timeout (ms)", "333")
  expect call_cells(tab, "Check session")[1] == "333 ms" and tab.value("Timeout (ms)") == "333"

  older = write_plan(examples.checkout()).replace(`"round_to":1,`, "")
  expect not older.contains("round_to")
  choose_file(tab, older.bytes)
  tab.click("Replace without downloading")
  expect tab.value("Round to") == "1" and call_cells(tab, "Check session")[2] == "17 ms"
}

test "“Use these timeouts” sets just those in the table, and they fit, with a lock kept" {
  set_time_limit(120s)
  tab = open_tab("/")
  select(tab, "Check session")
  enter(tab, "Timeout (ms)", "33")
  tab.click("Lock this timeout")
  enter(tab, "Deadline (ms)", "12345")
  for step in [5, 10, 25, 50, 100] {
    round_to(tab, step)
    shown = proposed(tab)
    tab.click("Use these timeouts")
    calls = saved_plan(tab).tree.calls()
    expect calls.map(call => "{call.timeout.with_commas()} ms") == shown and proposed(tab) == shown
    expect calls.filter(call => call.timeout % step != 0).map(call => Int(call.timeout)) == [33]
    expect tab.is_visible("Your timeouts fit") and tab.is_disabled("These are in use")
  }
}

test "the choice works by keyboard, and keeps the focus through a conflict" {
  set_time_limit(120s)
  tab = one_call("12")
  enter(tab, "Deadline (ms)", "60")
  tab.focus("Round to")
  for _ in 0..5 { tab.press("down") }
  expect saved_plan(tab).round_to == 100 and tab.is_visible(css(".conflict"))
  tab.press("up")
  expect tab.is_focused("Round to") and proposed(tab) == ["50 ms"]
}

test "the choice is within a phone's screen" {
  tab = open_tab("/")
  tab.resize(360, 740)
  round_to(tab, 10)
  box = tab.bounding_box("Round to")
  expect box.x >= 0.0 and box.x + box.width <= 360.0 and box.height >= 24.0
  expect saved_plan(tab).round_to == 10 and not tab.overflows_horizontally(css("html"))
}

// B takes 3 × 50 and A 10 more, which is rounded to 200. In steps of 25, that's 3 × 25 + 25.
fn tight_plan(deadline: Int) -> Plan {
  Plan { deadline, round_to: 50, tree: node("A", 10, children: [node("B", 20, retries: 2)]) }
}

test "a conflict that's only the rounding's says so, and each way out leads where it says" {
  set_time_limit(120s)
  tab = open_plan(tight_plan(120))
  show_report(tab, "Timeouts")
  expect tab.texts(css(".conflict :is(h3, p)")) == [
    "Conflict: no timeouts in steps of 50 ms fit 120 ms",
    "Even if each service gets just its usual time, rounded up, all the attempts, pauses and fallbacks need 200 ms. That's 80 ms too long.",
    "These take the most, with their own work, rounding, pauses and fallbacks:",
    "It's only the rounding that doesn't fit. A finer step would.",
  ]
  expect tab.texts(css(".spending .gauge")) == ["150 ms", "50 ms"]
  expect proposed(tab) == ["200 ms", "50 ms"]
  expect tab.texts(css(".remedies button > *")) == [
    "Round to 25 ms instead", "Fits, with 1.25× the usual time",
    "Drop a retry from “B”", "Still needs 150 ms",
    "Raise the deadline to 200 ms", "Fits, with 2.50× the usual time",
  ]

  tab.click(css("span", text: "Round to 25 ms instead"))
  expect tab.value("Round to") == "25" and tab.texts(css(".offer b")) == ["1.25×"]
  tab.click("Undo")
  tab.click(css("span", text: "Raise the deadline to 200 ms"))
  expect proposed(tab) == ["200 ms", "50 ms"] and tab.texts(css(".offer b")) == ["2.50×"]
}

test "rounding isn't blamed for a conflict that every step has" {
  for (deadline, count) in [(69, 0), (70, 1)] {
    tab = open_plan(tight_plan(deadline))
    show_report(tab, "Timeouts")
    expect tab.count(css(".by-rounding")) == count
    expect tab.texts(css(".remedies span")).count(way => way.starts_with("Round to")) == count
  }
}

test "a lock that's too short for the rounded calls inside it is named, with the step" {
  var plan = tight_plan(2000)
  plan.tree.call.timeout = 159
  plan.tree.call.is_locked = true
  tab = open_plan(plan)
  show_report(tab, "Timeouts")
  expect tab.has_text(css(".conflict"), "the calls beneath it in steps of 50 ms.")
  expect tab.texts(css(".short-locks li")) == ["“A” needs 160 ms, and is locked at 159 ms."]
  tab.click(css("span", text: "Round to 25 ms instead"))
  expect proposed(tab) == ["159 ms", "25 ms"]
}
