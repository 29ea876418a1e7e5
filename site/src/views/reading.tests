// Ways for page tests to read the page back. None of them changes it.
import test_tabs { BrowserTab, css }
import ../rules/examples
import ../rules/plan { Plan }
import ../rules/plan_text { read_plan }

// The plan that a reload would show.
pub fn saved_plan(tab: BrowserTab) -> Plan {
  read_plan(tab.stored(:local, "plan") else return examples.checkout())
}

pub fn attempts(tab: BrowserTab, call_id: Int) -> Text {
  tab.texts(css("[data-call='{call_id}'] .count")).join("")
}

// A percentage in an element's style, as that share of `whole`.
pub fn share(tab: BrowserTab, selector: Str, property: Str, whole: Int) -> Int {
  style = tab.attribute(css(selector), "style") else panic("the element has a style")
  rest = style.cut_text("{property}: ").1 else panic("the style has the property")
  percent = rest.cut('%').0.to_float() else panic("a share is a number")
  (percent * F64(whole) / 100.0).round().to_int() else panic("a share is finite")
}

// Where a piece is drawn from and to, in milliseconds, on a timeline that's `span` long.
pub fn drawn_times(tab: BrowserTab, selector: Str, span: Int) -> (Int, Int) {
  left = share(tab, selector, "left", span)
  (left, left + share(tab, selector, "width", span))
}

pub fn headline(tab: BrowserTab) -> Text { tab.texts(css(".verdict h2")).join("") }

// Each toast's words, without its button.
pub fn messages(tab: BrowserTab) -> List<Text> {
  tab.texts(css(".toast")).map(text => text.replace(" ×", ""))
}

// The cells of a table's row. The first row is number 0.
pub fn cells(tab: BrowserTab, row: Int) -> List<Text> {
  columns = tab.count(css("thead th"))
  tab.texts(css("tbody :is(th, td)"))[row * columns..(row + 1) * columns]
}
