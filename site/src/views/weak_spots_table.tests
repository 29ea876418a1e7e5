import test_tabs { BrowserTab, css, open_tab }
import ../rules/plan { Plan }
import ../rules/samples { node }
import ./driving { enter, open_plan, select, show_plan, show_report }
import ./reading { cells, headline }

with test_tabs

fn row_of(tab: BrowserTab, service: Str) -> List<Text> {
  services = tab.texts(css("tbody tr > :first-child"))
  cells(tab, services.find(service) else panic("every service has a row"))[1..]
}

test "the checkout's weak spots come first, whatever is marked" {
  tab = open_tab("/")
  show_report(tab, "Weak spots")
  expect tab.count(css("tbody tr")) == 21
  expect tab.texts(css("tbody tr > :nth-child(-n+2)"))[..6]
    == ["Carriers", "3× → 1× worse", "Card network", "3× → 1× worse", "Sellers", "4× → 1× worse"]
  expect ["Promotions", "Orders", "Page builder"].map(service => row_of(tab, service)[0])
    == ["5×", "23× → 37× better", "100× → 12× worse"]
  expect row_of(tab, "Suggestions")[1..] == ["Reduced page", "Error → Reduced page better"]

  before = tab.texts(css("tbody tr"))
  tab.click("Heal all")
  expect tab.texts(css("tbody tr")) == before
}

test "an entry is what marking the service gives, before and after using the proposal" {
  tab = open_tab("/")
  tab.click("Heal all")
  tab.click("Orders: Slow")
  for most in [23, 37] {
    show_report(tab, "Weak spots")
    expect row_of(tab, "Orders")[0].starts_with("{most}×")
    tab.type("Slowdown of Orders", "{most}")
    expect headline(tab).contains("gets the whole page")
    tab.type("Slowdown of Orders", "{most + 1}")
    expect not headline(tab).contains("gets the whole page")
    show_report(tab, "Timeouts")
    if most == 23 { tab.click("Use these timeouts") }
  }

  show_report(tab, "Weak spots")
  expect tab.count(css("tbody .proposed")) == 0
}

test "the report follows each change, and gives only my figures in a conflict" {
  tab = open_tab("/")
  select(tab, "Check session")
  show_report(tab, "Weak spots")
  enter(tab, "Slowest normal work (ms)", "40")
  expect row_of(tab, "Identity")[0] == "8× → 3× worse"
  tab.click("Undo")
  expect row_of(tab, "Identity")[0] == "8× → 1× worse"
  expect not tab.has_text(css(".weak-intro"), "There's a conflict")

  show_report(tab, "Timeline")
  select(tab, "Authorize card")
  show_report(tab, "Weak spots")
  enter(tab, "Slowest normal work (ms)", "200")
  expect row_of(tab, "Card network") == ["3×", "Error", "Error"]
  expect tab.count(css("tbody .proposed")) == 0
  expect tab.has_text(css(".weak-intro"), "There's a conflict")
}

test "no slowdown is given if the page isn't whole even when healthy" {
  tab = open_tab("/")
  show_report(tab, "Weak spots")
  enter(tab, "Deadline (ms)", "300")
  expect tab.texts(css("tbody tr > :nth-child(2)"))
    == List.filled(21, Text("The page isn't whole even when healthy"))
  expect cells(tab, 1)[0] == "Identity"
  expect row_of(tab, "Identity")[1..] == ["Error", "Leaves with nothing"]
}

test "a proposal that makes the page whole is better, and so is an error in place of nothing" {
  tree = node("A", 10, timeout: 500, children: [node("B", 20, timeout: 19, retries: 3)])
  tab = open_plan(Plan { deadline: 180, tree })
  show_report(tab, "Weak spots")
  expect row_of(tab, "A") == [
    "The page isn't whole even when healthy → 16× better",
    "Error",
    "Leaves with nothing → Error better",
  ]
}

test "the report is reached by keyboard, and all of it fits a phone" {
  tab = open_tab("/")
  tab.resize(360, 740)
  show_report(tab, "Timeline")
  tab.press("end")
  expect tab.count(css(".weak tbody tr")) == 21
  tab.press("tab")
  tab.press("tab")
  expect tab.is_focused(css("[role=tabpanel]"))

  show_plan(tab, Plan { deadline: 99, tree: node("W".repeat(60), 10, timeout: 9) })
  for part in ["html", ".weak", "[role=tablist]"] {
    expect not tab.overflows_horizontally(css(part))
  }
}
