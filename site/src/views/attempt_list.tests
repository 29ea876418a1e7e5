import test_tabs { BrowserTab, css, open_tab }
import ../rules/bars { max_bars }
import ../rules/model { play }
import ../rules/plan { Plan }
import ../rules/samples { node, only, seeded_world }
import ./driving { enter, open_plan, select, show_plan, show_report }

with test_tabs

fn listed(tab: BrowserTab) -> List<Text> { tab.texts(css(".attempts li")) }
fn title(tab: BrowserTab) -> Text { tab.name_of(css(".attempts")) }

fn sent_at(tab: BrowserTab) -> List<Int> {
  listed(tab).map(line => {
    rest = line.cut_text("sent at ").1 else panic("an attempt says when it's sent")
    rest.cut(' ').0.replace(",", "").to_int() else panic("a time is a number")
  })
}

fn tab_to(tab: BrowserTab, target: Str) {
  for _ in 0..40 {
    if tab.is_focused(target) { return }
    tab.press("tab")
  }

  expect tab.is_focused(target)
}

test "the keyboard alone reaches a call's attempts, and scrolls to the last" {
  set_time_limit(120s)
  tab = open_tab("/")
  tab_to(tab, css("[role=tree]"))
  tab.press("home")
  for _ in 0..16 { tab.press("down") }
  tab.press("enter")
  tab_to(tab, css(".attempts"))

  lines = listed(tab)
  expect title(tab) == "Its 24 attempts" and lines.size == 24
  expect sent_at(tab)[..4] == [185, 355, 510, 545]
  expect lines[0]
    == "First attempt, sent at 185 ms, timed out after 150 ms. It runs on for 450 ms after a caller has left."
  expect lines[23]
    == "Retry 2, sent at 2,520 ms, timed out after 150 ms. A caller above had already left."

  tab.set_reduced_motion(true)
  tab.press("end")
  (list, last) =
    (tab.bounding_box(css(".attempts")), tab.bounding_box(css(".attempts li:last-child")))
  expect last.y + last.height <= list.y + list.height
}

test "the list follows each change, and says when it's cut short or the call is never made" {
  tab = open_tab("/")
  select(tab, "Score risk")
  enter(tab, "Retries", "9")
  expect title(tab) == "The first 64 of its 80 attempts" and listed(tab).size == 64

  show_report(tab, "Load")
  tab.click("Fraud: OK")
  expect title(tab) == "Its 1 attempt"
  expect listed(tab) == ["First attempt, sent at 185 ms, answered after 30 ms."]
  enter(tab, "Deadline (ms)", "100")
  expect tab.has_text(css(".attempts"), "A caller above had already left.")

  for _ in 0..2 { tab.click("Undo") }
  show_report(tab, "Timeline")
  select(tab, "Authorize card")
  expect tab.texts(css(".attempts")) == ["None. It's never called."]
}

test "a list of just 64 attempts has left none out" {
  chain = node("A", 1, retries: 7, children: [node("B", 1, retries: 7)])
  tab = open_plan(Plan { deadline: 1000, faults: only("B", :down), tree: chain })
  select(tab, "B")
  expect title(tab) == "Its 64 attempts" and listed(tab).size == 64
}

test "in random plans, the list has the model's earliest attempts, in the words of their bars" {
  set_time_limit(5m)
  tab = open_tab("/")
  for seed in 1..=8 {
    plan = seeded_world(seed).plan(10 * seed)
    show_plan(tab, plan)
    log = play(plan.tree, plan.faults, plan.deadline).log
    for call in plan.tree.calls() {
      select(tab, call.name)
      starts = log.filter(entry => entry.id == call.id).map(entry => entry.start).sorted()
      expect sent_at(tab) == starts[..min(starts.size, max_bars)]
      for index, line in listed(tab) {
        bar = "[data-call='{call.id}'] .lane:nth-child({index + 1}) .piece:first-child"
        expect tab.attribute(css(bar), "data-tip") == line
      }
    }
  }
}

test "a long list leaves the call's fields in sight, even once it has the focus" {
  tab = open_tab("/")
  tab.resize(1366, 768)
  select(tab, "Score risk")
  enter(tab, "Retries", "9")
  tab_to(tab, css(".attempts"))
  for target in ["Call", "Retries", "If every attempt fails", css(".attempts")] {
    box = tab.bounding_box(target)
    expect box.y >= 0.0 and box.y + box.height <= 768.0
  }
}
