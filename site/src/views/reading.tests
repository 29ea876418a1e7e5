// Ways for page tests to read the page back. None of them changes it.
import test_tabs { BrowserTab, css }
import ../rules/calls { Call }
import ../rules/examples
import ../rules/plan { Plan }
import ../rules/plan_text { read_plan }

// The plan that a reload would show.
pub fn saved_plan(tab: BrowserTab) -> Plan {
  read_plan(tab.stored(:local, "plan") else return examples.checkout())
}

// The first call with this name in the saved plan.
pub fn saved_call(tab: BrowserTab, name: Str) -> Call {
  saved_plan(tab).tree.calls().first_where(call => call.name == name)
    else panic("there's no {name}")
}

// A selector for a part of a call's row in the Timeline.
pub fn row_part(tab: BrowserTab, name: Str, part: Str) -> Text {
  "[data-call='{saved_call(tab, name).id}'] {part}"
}

pub fn row_texts(tab: BrowserTab, name: Str, part: Str) -> List<Text> {
  tab.texts(css(row_part(tab, name, part)))
}

// The count in a call's row. It's empty if the Timeline doesn't show that call.
pub fn attempts(tab: BrowserTab, name: Str) -> Text {
  row = tab.texts(css("[data-call] .name")).find(name) else return ""
  tab.texts(css("[data-call] .count"))[row]
}

// A percentage in an element's style, as that share of `whole`.
pub fn share(tab: BrowserTab, selector: Str, property: Str, whole: Int) -> Int {
  style = tab.attribute(css(selector), "style") else panic("the element has a style")
  rest = style.cut_text("{property}: ").1 else panic("the style has the property")
  percent = rest.cut('%').0.to_float() else panic("a share is a number")
  (percent * F64(whole) / 100.0).round().to_int() else panic("a share is finite")
}

// Where a piece is drawn from and to, in milliseconds, on a timeline that's `span` long.
pub fn drawn_times(tab: BrowserTab, selector: Str, span: Int) -> (Int, Int) {
  left = share(tab, selector, "left", span)
  (left, left + share(tab, selector, "width", span))
}

pub fn headline(tab: BrowserTab) -> Text { tab.texts(css(".verdict h2")).join("") }

// Each toast's words, without its button.
pub fn messages(tab: BrowserTab) -> List<Text> {
  tab.texts(css(".toast")).map(text => text.replace(" ×", ""))
}

// The cells of a table's row. The first row is number 0.
pub fn cells(tab: BrowserTab, row: Int) -> List<Text> {
  columns = tab.count(css("thead th"))
  tab.texts(css("tbody :is(th, td)"))[row * columns..(row + 1) * columns]
}

// The cells of a call's row in Timeouts, whose rows are in the order of the outline.
pub fn call_cells(tab: BrowserTab, name: Str) -> List<Text> {
  row = saved_plan(tab).tree.calls().find_where(call => call.name == name)
  cells(tab, row else panic("there's no {name}"))
}
