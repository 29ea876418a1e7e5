// Ways for page tests to open the page and work it.
import test_tabs { BrowserTab, css, open_blank_tab, open_tab }
import ../rules/plan { Plan }
import ../rules/plan_text { write_plan }

pub fn open_plan(plan: Plan) -> BrowserTab {
  tab = open_tab("/")
  show_plan(tab, plan)
  tab
}

// Opens the example in a window of this size.
pub fn open_screen(width: Int, height: Int, has_touch: Bool) -> BrowserTab {
  tab = open_blank_tab()
  if has_touch { tab.add_touch_screen() }
  tab.visit("/")
  tab.resize(width, height)
  tab
}

pub fn show_plan(tab: BrowserTab, plan: Plan) { tab.store(:local, "plan", write_plan(plan)) }

pub fn choose_new(tab: BrowserTab, start: Str) {
  tab.click("New")
  tab.click(start)
}

pub fn choose_file(tab: BrowserTab, body: [u8]) {
  tab.add_file("plan.json", "application/json", body)
  tab.type(css("input[type=file]"), "plan.json")
}

// Returns the file's text.
pub fn download(tab: BrowserTab) -> Text {
  tab.click("Download")
  file = tab.downloads().last() else panic("a file was downloaded")
  file.body.utf8_lossy()
}

// Downloads the plan, replaces it by New, and opens the download, whose text it returns.
// `meanwhile` can look at the page while it has New's start.
pub fn download_and_reopen(
  tab: BrowserTab,
  start: Str = "Start with one call",
  meanwhile: fn() = do_nothing,
) -> ignorable Text {
  file = download(tab)
  choose_new(tab, start)
  meanwhile()
  choose_file(tab, file.bytes)
  file
}

pub fn do_nothing() {}

pub fn select(tab: BrowserTab, name: Str) { tab.click(css(".timeline .name", text: name)) }

pub fn enter(tab: BrowserTab, field: Str, text: Str) {
  tab.type(field, text)
  tab.press("enter")
}

pub fn show_report(tab: BrowserTab, name: Str) { tab.click(css("[role=tab] span", text: name)) }
