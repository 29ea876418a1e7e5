// Works the page at random, and checks after each step that nothing was lost without a word.
import random
import test_tabs { BrowserTab, css, open_tab }
import ../rules/examples
import ../rules/plan { Plan }
import ../rules/plan_text { read_plan, write_plan }
import ./reading { choose_file, choose_new, enter, saved_plan }

with test_tabs

type Answer = download | replace | cancel | escape

fn last_download(tab: BrowserTab) -> Plan {
  file = tab.downloads().last() else panic("something was downloaded")
  read_plan(file.body.utf8_lossy())
}

// Answers the page's question, and returns whether that agreed to replace the plan.
fn agrees(tab: BrowserTab, answer: Answer) -> Bool {
  match answer {
    :download => tab.click("Download and replace")
    :replace => tab.click("Replace without downloading")
    :cancel => tab.click("Cancel")
    :escape => tab.press("escape")
  }

  answer is :download | :replace
}

type Step = set_deadline | reload | download | undo | new(Int) | open

// Some are listed more than once, so that they're drawn more often.
const steps: List<Step> = [
  :set_deadline, :set_deadline, :set_deadline, :set_deadline, :reload, :download, :undo, :new(0),
  :new(1), :open, :open, :open,
]

// There are few deadlines, so that a plan often comes back to a start or to a file.
test "New and Open ask just when the plan has no copy, and then do as they're told" {
  set_time_limit(5m)
  starts = [examples.single_call(), examples.checkout()]
  tab = open_tab("/")
  var rng = random.new(1), last_file: Plan? = none, answers = Set<Answer>(), spared = 0
  for _ in 0..120 {
    before = saved_plan(tab)
    step = steps[rng.below(steps.size)]
    file = Plan { ..starts[0], deadline: [700, 800, 900, 2000][rng.below(4)] }
    match step {
      :set_deadline => enter(tab, "Deadline (ms)", "{file.deadline}")
      :reload => tab.reload()
      :download => tab.click("Download")
      :undo => if tab.is_enabled("Undo") { tab.click("Undo") }
      :new(0) => choose_new(tab, "Start with one call")
      :new(_) => choose_new(tab, "Start with the example checkout")
      :open => choose_file(tab, write_plan(file).bytes)
    }

    if step == :reload { last_file = none }
    if step == :download { last_file = last_download(tab) }
    if step is not (:new(_) | :open) { continue }

    incoming = if step is :new(start) { starts[start] } else { file }
    has_copy = starts.has(before) or before == incoming or last_file == before
    expect tab.is_visible(css("dialog")) == not has_copy
    var is_replaced = has_copy
    if not has_copy {
      expect saved_plan(tab) == before
      answer = Answer.all[rng.below(4)]
      downloads = tab.downloads().size
      is_replaced = agrees(tab, answer)
      expect tab.downloads().size == downloads + if answer == :download { 1 } else { 0 }
      if answer == :download {
        expect last_download(tab) == before
        last_file = before
      }

      answers.add(answer)
    } else if not starts.has(before) and before != incoming {
      spared += 1
    }

    expect saved_plan(tab) == if is_replaced { incoming } else { before }
    expect not tab.is_visible(css("dialog"))
    if is_replaced and step == :open { last_file = file }
  }

  // The session met every answer, and plans that only a file had a copy of.
  expect answers.size == 4 and spared >= 3
}
