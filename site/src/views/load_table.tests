import test_tabs { BrowserTab, css, open_tab }
import ../rules/examples
import ../rules/plan { Plan }
import ../rules/samples { only, seeded_world }
import ./driving { enter, show_plan, show_report }
import ./reading { cells, saved_plan, share }

with test_tabs

test "the busiest service comes first, with what the proposal would change" {
  tab = open_tab("/")
  show_report(tab, "Load")
  enter(tab, "Deadline (ms)", "5298")
  enter(tab, "Shoppers a second", "1000")

  // Fraud holds 24 attempts for 600 ms each. Each try of the page waits for 270 + 130 + 265 ms of
  // that. With the proposal, each attempt is waited for for 60 ms.
  expect cells(tab, 0) == ["Fraud 20× slow", "1", "24", "24,000", "14,400", "91% → 90%"]

  // Payments holds 8 for 520 ms, of which 2 × (300 + 140 + 275) are waited for, or else for 250 ms.
  expect cells(tab, 1) == ["Payments", "1", "8", "8,000", "4,160 → 2,000", "66% → 0%"]
}

test "a service's load adds up all of its calls" {
  tab = open_tab("/")
  tab.click("Heal all")
  show_report(tab, "Load")
  expect cells(tab, 0) == ["Catalog", "3", "3", "600", "11.0", "0%"]
  tab.click(css("th button", text: "Service"))
  expect cells(tab, 0)[0] == "Basket"
}

test "a tight proposal can add load, and the table says so" {
  tab = open_tab("/")
  tab.type("Slowdown of Fraud", "2")
  show_report(tab, "Load")
  tab.click(css("th button", text: "Service"))
  expect cells(tab, 5)[..4] == ["Fraud 2× slow", "1", "1 → 24", "200 → 4,800"]
  enter(tab, "Deadline (ms)", "1000")
  expect cells(tab, 5)[2] == "1" and tab.has_text(css(".load-intro"), "There's a conflict")
}

test "services are sorted by how many attempts are in flight, as numbers" {
  tab = open_tab("/")
  show_report(tab, "Load")
  tab.click(css("th button", text: "In flight"))
  figures = tab.texts(css("tbody td:nth-child(5)")).map(cell => {
    cell.cut(' ').0.replace(",", "").to_float() else panic("a figure is a number")
  })

  for row in 1..figures.size { expect figures[row - 1] <= figures[row] }
  expect (figures.first(), figures.last()) == (some(0.0), some(2880.0))
}

test "only a service with more attempts than usual is marked, and gauges are to one scale" {
  tab = open_tab("/")
  tab.click(css(".incidents button:nth-child(3)"))
  enter(tab, "Deadline (ms)", "1000")
  show_report(tab, "Load")
  expect tab.texts(css("tbody tr:has(.gauge.over) > :first-child")) == ["Carriers 10× slow"]

  // Carriers has 2 attempts, and Catalog has the most, with 3.
  expect share(tab, ".gauge.over i", "width", 300) == 200
}

const hung_note = "These figures assume that a hung service lets go at the timeout, so the real ones could be higher."

// What a screen reader calls the mark in a cell, or nothing if it has none.
fn mark(tab: BrowserTab, row: Int, column: Int) -> Text {
  found = css("tbody tr:nth-child({row + 1}) > :nth-child({column + 1}) [role=img]")
  if tab.count(found) == 0 { "" } else { tab.name_of(found) }
}

test "a rise is marked differently from a fall, and in a different shape" {
  tab = open_tab("/")
  show_report(tab, "Load")
  expect (cells(tab, 0)[5], mark(tab, 0, 5)) == ("91% → 93%", "A rise")
  expect (cells(tab, 1)[4], mark(tab, 1, 4)) == ("832 → 314", "A fall")
  shapes = [("1", "6"), ("2", "5")].map(((row, column)) => {
    tab.attribute(css("tbody tr:nth-child({row}) > :nth-child({column}) path:last-child"), "d")
  })

  expect shapes[0] != shapes[1] and not tab.is_visible(hung_note)
}

test "Load says what it assumes of a hung service" {
  tab = open_tab("/")
  tab.click("Heal all")
  tab.click("Suggestions: Hung")
  show_report(tab, "Load")
  expect tab.texts(css("tbody tr:has(.fault) > :nth-child(5)")) == ["320 → 19.6"]
  expect tab.is_visible(hung_note)
  tab.click("Suggestions: Down")
  expect not tab.is_visible(hung_note)
}

fn number(figure: Str) -> F64 {
  figure.replace(",", "").replace("%", "").to_float() else panic("a figure is a number")
}

test "in random plans, each figure's mark agrees with its numbers, and any hang is noted" {
  set_time_limit(120s)
  tab = open_tab("/")
  show_report(tab, "Load")
  var seen = Set<(Int, Text)>()

  // Few random proposals add load, so one that does is put in.
  var plans = List.filled_by(30, index => seeded_world(index + 1).plan(40 * (index + 1)))
  plans.push(Plan { ..examples.checkout(), faults: only("Fraud", :slow(2)) })
  for plan in plans {
    show_plan(tab, plan)
    expect tab.is_visible(hung_note) == plan.faults.values().has(:hung)
    for row in 0..plan.tree.services().size {
      for column, cell in cells(tab, row) {
        due = match cell.cut_text(" → ") {
          (now, some(proposed)) => if number(proposed) > number(now) { "A rise" } else { "A fall" }
          else => ""
        }

        expect mark(tab, row, column) == due
        if not due.is_empty() { seen.add((column, due)) }
      }
    }
  }

  // Each of the four figures both rose and fell.
  expect seen.size == 8
}

test "a second click on “Wasted” puts the most wasteful service first" {
  tab = open_tab("/")
  show_report(tab, "Load")
  for _ in 0..2 { tab.click(css("th button", text: "Wasted")) }

  expect [0, 1, 2, 3].map(row => (cells(tab, row)[0], Text(cells(tab, row)[5].cut(' ').0)))
    == [("Fraud 20× slow", "91%"), ("Payments", "66%"), ("Orders", "39%"), ("Storefront", "16%")]
}

test "there can be from 1 to 1,000,000 shoppers a second" {
  tab = open_tab("/")
  show_report(tab, "Load")
  for text in ["1000001", "0"] {
    enter(tab, "Shoppers a second", text)
    expect saved_plan(tab) == examples.checkout() and cells(tab, 0)[3] == "4,800"
  }

  enter(tab, "Shoppers a second", "1000000")
  expect cells(tab, 0)[..5] == ["Fraud 20× slow", "1", "24", "24,000,000", "14,400,000"]
}
