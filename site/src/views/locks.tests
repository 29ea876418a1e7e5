import test_tabs { BrowserTab, css, open_tab }
import ../rules/examples
import ../rules/plan { Plan }
import ../rules/samples { node }
import ./driving {
  choose_file, choose_new, download, download_and_reopen, enter, open_plan, select, show_report,
}
import ./reading { call_cells, saved_plan }

with test_tabs

const lock = "Lock this timeout"

fn checkout_locking(name: Str) -> BrowserTab {
  tab = open_tab("/")
  select(tab, name)
  tab.click(lock)
  tab
}

test "the Timeline and the table show a lock, and one Undo takes it off" {
  tab = checkout_locking("Take payment")
  expect tab.texts(css(".line:has([aria-label=Locked]) .name")) == ["Take payment"]
  show_report(tab, "Timeouts")
  expect tab.texts(css("tr:has([aria-label=Locked]) .link")) == ["Take payment"]
  tab.click("Undo")
  expect tab.count(css("[aria-label=Locked]")) == 0 and not tab.is_checked(lock)
  expect saved_plan(tab) == examples.checkout()
}

test "a lock has its own multiple, and the main one is for the calls outside it" {
  tab = checkout_locking("Take payment")
  show_report(tab, "Timeouts")
  expect tab.has_text(
    css(".offer"),
    "Every service outside the locks gets at least 1.53× its usual",
  )
  names = ["Place the order", "Reserve stock", "Take payment", "Score risk", "Authorize card"]
  expect names.map(name => call_cells(tab, name)[2])
    == ["698 ms", "31 ms", "1.32× inside 300 ms", "40 ms", "106 ms"]
}

test "a locked timeout can be edited by hand, and a locked top call's multiple is the main one" {
  tab = checkout_locking("Checkout page")
  enter(tab, "Timeout (ms)", "1900")
  show_report(tab, "Timeouts")
  expect tab.is_checked(lock)
  expect tab.has_text(css(".offer"), "Every service inside the top call's lock gets at least 1.35×")
  expect (call_cells(tab, "Checkout page")[2], call_cells(tab, "Place the order")[2])
    == ("1.35× inside 1,900 ms", "700 ms")
}

test "a lock outlasts using the proposal, a reload, a download and a New" {
  tab = checkout_locking("Take payment")
  show_report(tab, "Timeouts")
  tab.click("Use these timeouts")
  expect tab.is_disabled("These are in use") and tab.is_visible("Your timeouts fit")
  tab.reload()
  download_and_reopen(tab, meanwhile: () => { expect tab.count(css("[aria-label=Locked]")) == 0 })
  select(tab, "Take payment")
  expect tab.is_checked(lock) and tab.value("Timeout (ms)") == "300"
}

test "a new call has no lock and no slowest normal work, even inside one that has both" {
  tab = checkout_locking("Take payment")
  enter(tab, "Slowest normal work (ms)", "12")
  tab.click("Add call inside")
  expect not tab.is_checked(lock) and tab.value("Slowest normal work (ms)") == ""
}

test "a checkout that was downloaded before there were locks opens as it did" {
  tab = open_tab("/")
  file = download(tab)
  older = file.lines().filter(line => not line.contains("is_locked"))
  choose_new(tab, "Start with one call")
  choose_file(tab, older.join("\n").bytes)
  show_report(tab, "Timeouts")
  expect saved_plan(tab) == examples.checkout()
  expect tab.has_text(css(".offer"), "Every service gets at least 1.40× its usual time, plus room")
}

test "a lock that's too short is named, with the least timeout that would do" {
  tab = checkout_locking("Take payment")
  select(tab, "Authorize card")
  tab.click(lock)
  show_report(tab, "Timeouts")
  expect tab.texts(css("[role=tab] .tag")) == ["conflict"]
  expect tab.texts(css(".conflict :is(h3, li)"))
    == ["Conflict: 1 lock is too short", "“Take payment” needs 410 ms, and is locked at 300 ms."]
  expect (call_cells(tab, "Take payment")[2], call_cells(tab, "Authorize card")[2])
    == ("needs 410 ms 300 ms", "250 ms")
  tab.click("Undo")
  expect tab.texts(css(".offer b")) == ["1.53×"]
}

test "a locked top call can be too short for its calls, or too long for the deadline" {
  tab = checkout_locking("Checkout page")
  show_report(tab, "Timeouts")
  expect tab.texts(css(".conflict li"))
    == ["“Checkout page” needs 1,492 ms, and is locked at 1,000 ms."]
  enter(tab, "Timeout (ms)", "2000")
  expect tab.texts(css(".conflict b")) == ["4,100 ms"]
  expect tab.texts(css(".spending li > span")) == ["Checkout page, 2 attempts", "4,100 ms"]
}

test "a conflict gives the deadline that's needed as well as each lock that's too short" {
  tab = checkout_locking("Checkout page")
  select(tab, "Quote shipping")
  tab.click(lock)
  enter(tab, "Timeout (ms)", "144")
  enter(tab, "Deadline (ms)", "2099")
  show_report(tab, "Timeouts")
  expect tab.has_text(
    css(".conflict"),
    "need 2,100 ms, with each locked call counted whole. That's 1 ms too long.",
  )
  expect tab.texts(css(".short-locks li")) == [
    "“Checkout page” needs 1,491 ms, and is locked at 1,000 ms.",
    "“Quote shipping” needs 145 ms, and is locked at 144 ms.",
  ]
}

fn ways_out(tab: BrowserTab) -> List<Text> { tab.texts(css(".remedies :is(span, small)")) }

test "a long lock makes a conflict, which unlocking it or dropping a retry ends" {
  tab = checkout_locking("Authorize card")
  show_report(tab, "Timeouts")
  expect tab.texts(css(".conflict b")) == ["4,444 ms"]
  expect ways_out(tab)[..2]
    == ["Drop a retry from “Checkout page”", "Fits, with 3.30× the usual time outside the locks"]
  expect ways_out(tab)[6..] == [
    "Unlock “Authorize card”",
    "Fits, with 1.40× the usual time",
    "Raise the deadline to 4,444 ms",
    "Fits, with no headroom outside the locks",
  ]
  tab.click(css("span", text: "Unlock “Authorize card”"))
  expect saved_plan(tab) == examples.checkout()
  tab.click("Undo")

  tab.click(css("span", text: "Drop a retry from “Checkout page”"))
  expect tab.texts(css(".offer b")) == ["3.30×"]
  expect ["Checkout page", "Take payment", "Authorize card"].map(name => call_cells(tab, name)[2])
    == ["3,987 ms", "640 ms", "3.12× inside 250 ms"]
  tab.click("Use these timeouts")
  download_and_reopen(tab)
  tab.click(css(".budget .link", text: "Authorize card"))
  expect tab.is_checked(lock) and tab.value("Timeout (ms)") == "250"
}

test "a lock that's too short gets no longer deadline, and only an unlocking that ends it" {
  tab = checkout_locking("Take payment")
  select(tab, "Authorize card")
  tab.click(lock)
  show_report(tab, "Timeouts")
  expect ways_out(tab) == [
    "Drop a retry from “Score risk”",
    "“Take payment” still needs 340 ms",
    "Drop the pauses from “Score risk”",
    "“Take payment” still needs 350 ms",
    "Unlock “Authorize card”",
    "Fits, with 1.53× the usual time outside the locks",
  ]

  // The page needs 2 × (338 + 2 × (47 + 625) + 50) + 100, whatever is cut inside the lock.
  enter(tab, "Deadline (ms)", "3000")
  expect ways_out(tab) == [
    "Drop a retry from “Checkout page”",
    "“Take payment” still needs 410 ms",
    "Drop a retry from “Place the order”",
    "“Take payment” still needs 410 ms",
    "Drop a retry from “Take payment”",
    "“Take payment” still needs 410 ms",
  ]
  enter(tab, "Deadline (ms)", "1000")
  expect ways_out(tab)[1] == "Still needs 1,732 ms, and “Take payment” still needs 410 ms"
}

test "a way out counts the locks that it leaves too short" {
  inner = node("B", 0, timeout: 15, children: [node("C", 10, retries: 2)], is_locked: true)
  tab = open_plan(Plan {
    deadline: 900,
    tree: node("A", 1, timeout: 15, children: [inner], is_locked: true),
  })

  show_report(tab, "Timeouts")
  expect tab.texts(css(".conflict h3")) == ["Conflict: 2 locks are too short"]
  expect ways_out(tab) == ["Drop a retry from “C”", "2 locks are still too short, by 6 ms in all"]
}

// At 1.44×, one attempt would need 2,003 ms.
test "a longer deadline for a locked top call says what multiple it leads to" {
  tab = checkout_locking("Checkout page")
  enter(tab, "Timeout (ms)", "2000")
  show_report(tab, "Timeouts")
  expect ways_out(tab).last() == "Fits, with 1.43× the usual time inside the top call's lock"
  tab.click(css("span", text: "Raise the deadline to 4,100 ms"))
  expect tab.texts(css(".offer b")) == ["1.43×"]
}
