import test_tabs { css, open_tab }
import ../rules/examples
import ../rules/plan { Plan }
import ../rules/plan_text { read_plan, write_plan }
import ./driving { choose_file, choose_new, download, enter, select }
import ./reading { attempts, headline, messages, saved_plan }

with test_tabs

const question = "Replace this plan?"

test "a new plan has one call, and can be undone" {
  tab = open_tab("/")
  choose_new(tab, "Start with one call")
  expect headline(tab) == "The shopper gets the whole page after 20 ms"
  tab.click("Undo")
  expect attempts(tab, "Score risk") == "24"
}

test "a downloaded plan opens again, and a bad file changes nothing" {
  tab = open_tab("/")
  select(tab, "Score risk")
  enter(tab, "Retries", "3")
  file = download(tab)
  enter(tab, "Retries", "0")

  choose_file(tab, "[1, 2".bytes)
  expect tab.has_text(css(".toast"), "That file couldn't be opened.")
    and attempts(tab, "Score risk") == "8"

  choose_file(tab, file.bytes)
  tab.click("Replace without downloading")
  expect attempts(tab, "Score risk") == "32"
}

test "a file that isn't text, or is nested 100,000 deep, is refused" {
  level = `{"call": {"name": "A", "service": "S"}, "children": [`
  deep = `{"deadline": 1, "tree": ` + level.repeat(100_000) + "]}".repeat(100_000) + "}"
  tab = open_tab("/")
  choose_file(tab, each(deep.bytes, [u8(0xff), 0xfe, 0x00][..]))
  expect tab.has_text(css(".toast"), "That file couldn't be opened.")
    and attempts(tab, "Score risk") == "24"
}

test "an edited plan isn't lost to New and a reload" {
  tab = open_tab("/")
  select(tab, "Score risk")
  enter(tab, "Retries", "4")
  choose_new(tab, "Start with one call")
  expect tab.is_visible(question)
  tab.press("escape")
  expect not tab.is_visible(question) and tab.value("Call") == "Score risk"
  expect tab.is_focused("New")
  tab.reload()
  expect attempts(tab, "Score risk") == "40"

  choose_new(tab, "Start with one call")
  tab.click("Download and replace")
  expect headline(tab) == "The shopper gets the whole page after 20 ms"
  choose_file(tab, tab.downloads()[0].body)
  expect not tab.is_visible(question) and attempts(tab, "Score risk") == "40"
}

test "a good file asks before it replaces an edited plan, and a refused one doesn't" {
  tab = open_tab("/")
  choose_new(tab, "Start with one call")
  expect not tab.is_visible(question)
  enter(tab, "Deadline (ms)", "900")
  choose_file(tab, write_plan(examples.checkout()).bytes)
  expect tab.is_visible(question)
  tab.click("Cancel")
  expect tab.value("Deadline (ms)") == "900"

  choose_file(tab, "[1, 2".bytes)
  expect not tab.is_visible(question)
  expect messages(tab)
    .has("That file couldn't be opened. It isn't complete JSON, since it ends too soon.")
  expect saved_plan(tab) == Plan { ..examples.single_call(), deadline: 900 }

  choose_file(tab, write_plan(examples.checkout()).bytes)
  tab.click("Replace without downloading")
  expect attempts(tab, "Score risk") == "24"
  tab.click("Undo")
  expect tab.value("Deadline (ms)") == "900"
}

test "the download has what another tab changed while the question was up" {
  (first, second) = (open_tab("/"), open_tab("/"))
  enter(first, "Deadline (ms)", "900")
  choose_new(first, "Start with one call")
  enter(second, "Deadline (ms)", "800")
  first.click("Download and replace")
  expect read_plan(first.downloads()[0].body.utf8_lossy()).deadline == 800
  expect second.value("Deadline (ms)") == "2000"
}

test "a reason that names a deep field fits a phone" {
  call = `{"call": {"name": "A", "service": "S"}, "children": [`
  tab = open_tab("/")
  tab.resize(360, 740)
  choose_file(tab, (`{"deadline": 1, "tree": ` + call.repeat(9) + "1" + "]}".repeat(9) + "}").bytes)
  expect tab.has_text(
    css(".toast"),
    "The field “tree{".children[0]".repeat(9)}” must be an object.",
  )
  expect not tab.overflows_horizontally(css(".toast"))
}
