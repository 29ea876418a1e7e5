import test_tabs { css, open_tab }
import ./reading { attempts, enter, headline, select }

with test_tabs

test "a new plan has one call, and can be undone" {
  tab = open_tab("/")
  tab.click("New")
  tab.click("Start with one call")
  expect headline(tab) == "The shopper gets the whole page after 20 ms"
  tab.click("Undo")
  expect attempts(tab, 16) == "24"
}

test "a downloaded plan opens again, and a bad file changes nothing" {
  tab = open_tab("/")
  select(tab, "Score risk")
  enter(tab, "Retries", "3")
  tab.click("Download")
  enter(tab, "Retries", "0")

  tab.add_file("bad.json", "application/json", "[1, 2".bytes)
  tab.type(css("input[type=file]"), "bad.json")
  expect tab.has_text(css(".toast"), "That file couldn't be opened.") and attempts(tab, 16) == "8"

  tab.add_file("plan.json", "application/json", tab.downloads()[0].body)
  tab.type(css("input[type=file]"), "plan.json")
  expect attempts(tab, 16) == "32"
}

test "a file that isn't text, or is nested 100,000 deep, is refused" {
  level = `{"call": {"name": "A", "service": "S"}, "children": [`
  deep = `{"deadline": 1, "tree": ` + level.repeat(100_000) + "]}".repeat(100_000) + "}"
  tab = open_tab("/")
  tab.add_file("odd.json", "application/json", each(deep.bytes, [u8(0xff), 0xfe, 0x00][..]))
  tab.type(css("input[type=file]"), "odd.json")
  expect tab.has_text(css(".toast"), "That file couldn't be opened.") and attempts(tab, 16) == "24"
}

test "an edited plan isn't lost to New and a reload" {
  tab = open_tab("/")
  select(tab, "Score risk")
  enter(tab, "Retries", "4")
  tab.click("New")
  tab.click("Start with one call")
  tab.press("escape")
  tab.reload()
  expect attempts(tab, 16) == "40"
}
