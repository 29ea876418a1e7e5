// Ways for page tests to open the page and work it.
import test_tabs { BrowserTab, css, open_tab }
import ../rules/plan { Plan }
import ../rules/plan_text { write_plan }

pub fn open_plan(plan: Plan) -> BrowserTab {
  tab = open_tab("/")
  show_plan(tab, plan)
  tab
}

pub fn show_plan(tab: BrowserTab, plan: Plan) { tab.store(:local, "plan", write_plan(plan)) }

pub fn choose_new(tab: BrowserTab, start: Str) {
  tab.click("New")
  tab.click(start)
}

pub fn choose_file(tab: BrowserTab, body: [u8]) {
  tab.add_file("plan.json", "application/json", body)
  tab.type(css("input[type=file]"), "plan.json")
}

pub fn select(tab: BrowserTab, name: Str) { tab.click(css(".timeline .name", text: name)) }

pub fn enter(tab: BrowserTab, field: Str, text: Str) {
  tab.type(field, text)
  tab.press("enter")
}

pub fn show_report(tab: BrowserTab, name: Str) { tab.click(css("[role=tab] span", text: name)) }
