import test_tabs { css, open_tab }
import ../rules/examples
import ./driving { enter, select }
import ./reading { messages, saved_plan }

with test_tabs

const fields: List<Text> = [
  "Deadline (ms)",
  "Own work (ms)",
  "Slowest normal work (ms)",
  "Timeout (ms)",
  "Pause (ms)",
  "Fallback takes (ms)",
]

test "a time of 60,001 is refused, with the field's name and the most, and 60,000 is accepted" {
  set_time_limit(120s)
  field = fields[each(0..fields.size)]
  tab = open_tab("/")
  select(tab, "Points earned")
  before = tab.value(field)
  enter(tab, field, "60001")
  tab.focus("Retries")
  expect messages(tab) == ["{field}: The most is 60,000 ms."] and tab.count(css("#notices")) == 0
  expect saved_plan(tab) == examples.checkout() and tab.value(field) == before

  enter(tab, field, "60000")
  expect messages(tab).size == 1
  tab.reload()
  select(tab, "Points earned")
  expect fields.filter(it => tab.value(it) == "60000") == [field]
}

test "a time that's too large to read, or too short, gets the browser's words for the limit" {
  set_time_limit(120s)
  tab = open_tab("/")
  select(tab, "Points earned")
  for field in fields {
    least = if field == "Deadline (ms)" or field == "Timeout (ms)" { 1 } else { 0 }
    for (text, rule) in [
      ("9".repeat(30), "less than or equal to 60000"),
      ("{least - 1}", "greater than or equal to {least}"),
    ] {
      enter(tab, field, text)
      tab.focus("Retries")
      expect tab.has_text(css("#notices"), "{field}: Value must be {rule}.")
    }
  }

  expect saved_plan(tab) == examples.checkout()
}

test "a blank or a fraction leaves a time as it was, with nothing to undo" {
  set_time_limit(120s)
  tab = open_tab("/")
  select(tab, "Points earned")
  for (field, before) in [
    ("Deadline (ms)", "4000"),
    ("Own work (ms)", "18"),
    ("Timeout (ms)", "120"),
    ("Pause (ms)", "0"),
    ("Fallback takes (ms)", "2"),
  ] {
    for text in ["", "1.5"] {
      tab.type(field, text)
      tab.focus("Retries")
      expect tab.value(field) == before
      expect saved_plan(tab) == examples.checkout() and tab.is_disabled("Undo")
    }
  }
}
