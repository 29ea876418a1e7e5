// Works the page at random, and checks after each step that nothing was lost without a word.
import random
import test_tabs { BrowserTab, css, open_tab, wait }
import ../rules/calls { Call }
import ../rules/examples
import ../rules/health { Health }
import ../rules/plan { Plan }
import ../rules/plan_text { read_plan, write_plan }
import ../rules/samples { seeded_world }
import ./driving { choose_file, choose_new, enter, select, show_plan }
import ./reading { messages, saved_plan }

with test_tabs

type Answer = download | replace | cancel | escape

fn last_download(tab: BrowserTab) -> Plan {
  file = tab.downloads().last() else panic("something was downloaded")
  read_plan(file.body.utf8_lossy())
}

// Answers the page's question, and returns whether that agreed to replace the plan.
fn agrees(tab: BrowserTab, answer: Answer) -> Bool {
  match answer {
    :download => tab.click("Download and replace")
    :replace => tab.click("Replace without downloading")
    :cancel => tab.click("Cancel")
    :escape => tab.press("escape")
  }

  answer is :download | :replace
}

type Step = set_deadline | reload | download | undo | new(Int) | open

// Some are listed more than once, so that they're drawn more often.
const steps: List<Step> = [
  :set_deadline, :set_deadline, :set_deadline, :set_deadline, :reload, :download, :undo, :new(0),
  :new(1), :open, :open, :open,
]

// There are few deadlines, so that a plan often comes back to a start or to a file.
test "New and Open ask just when the plan has no copy, and then do as they're told" {
  set_time_limit(5m)
  starts = [examples.single_call(), examples.checkout()]
  tab = open_tab("/")
  var rng = random.new(1), last_file: Plan? = none, answers = Set<Answer>(), spared = 0
  for _ in 0..120 {
    before = saved_plan(tab)
    step = steps[rng.below(steps.size)]
    file = Plan { ..starts[0], deadline: [700, 800, 900, 2000][rng.below(4)] }
    match step {
      :set_deadline => enter(tab, "Deadline (ms)", "{file.deadline}")
      :reload => tab.reload()
      :download => tab.click("Download")
      :undo => if tab.is_enabled("Undo") { tab.click("Undo") }
      :new(0) => choose_new(tab, "Start with one call")
      :new(_) => choose_new(tab, "Start with the example checkout")
      :open => choose_file(tab, write_plan(file).bytes)
    }

    if step == :reload { last_file = none }
    if step == :download { last_file = last_download(tab) }
    if step is not (:new(_) | :open) { continue }

    incoming = if step is :new(start) { starts[start] } else { file }
    has_copy = starts.has(before) or before == incoming or last_file == before
    expect tab.is_visible(css("dialog")) == not has_copy
    var is_replaced = has_copy
    if not has_copy {
      expect saved_plan(tab) == before
      answer = Answer.all[rng.below(4)]
      downloads = tab.downloads().size
      is_replaced = agrees(tab, answer)
      expect tab.downloads().size == downloads + if answer == :download { 1 } else { 0 }
      if answer == :download {
        expect last_download(tab) == before
        last_file = before
      }

      answers.add(answer)
    } else if not starts.has(before) and before != incoming {
      spared += 1
    }

    expect saved_plan(tab) == if is_replaced { incoming } else { before }
    expect not tab.is_visible(css("dialog"))
    if is_replaced and step == :open { last_file = file }
  }

  // The session met every answer, and plans that only a file had a copy of.
  expect answers.size == 4 and spared >= 3
}

// The services that the messages name, which are then left to fade.
fn services_named(tab: BrowserTab) -> List<Text> {
  named = messages(tab).join("").split_text("“").list()[1..].map(part => Text(part.cut_text("”").0))
  wait(1m)
  named.sorted()
}

// What's right once a call has been renamed or removed: each remaining service's fault, and the
// marked services that the engineer has to be told of.
fn due_faults(before: Plan, after: Plan, edited: Call) -> (Map<Text, Health>, List<Text>) {
  (had, has) = (before.tree.services(), after.tree.services())
  var faults = Map<Text, Health>(), lost = List<Text>()
  for service, health in before.faults {
    if has.has(service) {
      faults[service] = health
    } else if service == edited.service
        and has.first_where(name => not had.has(name)) is some(new) {
      faults[new] = health
    } else {
      lost.push(service)
    }
  }

  (faults, lost.sorted())
}

test "after any edit, each fault is where it's due, or the engineer is told that it's gone" {
  set_time_limit(5m)
  tab = open_tab("/")
  var rng = random.new(1), moved = 0, dropped = 0
  for seed in 1..=10 {
    var plan = seeded_world(seed).plan(100)
    for index, service in plan.tree.services() {
      if index != seed % 5 { plan.faults[service] = :slow(2 + index) }
    }

    show_plan(tab, plan)
    for _ in 0..4 {
      before = saved_plan(tab)
      calls = before.tree.calls()
      call = calls[rng.below(calls.size)]
      select(tab, call.name)
      if rng.below(3) == 0 and call.id != 0 {
        tab.click("Remove")
      } else {
        enter(tab, "Service", ["a", "B", "c ", "x", "y", "Z"][rng.below(6)])
      }

      after = saved_plan(tab)
      (faults, lost) = due_faults(before, after, call)
      expect after.faults == faults and services_named(tab) == lost
      if after == before { continue }

      tab.click("Undo")
      expect saved_plan(tab) == before and services_named(tab).is_empty()
      tab.click("Redo")
      expect saved_plan(tab) == after and services_named(tab) == lost
      moved += faults.count((service, _) => not before.faults.has(service))
      dropped += lost.size
    }
  }

  expect moved >= 3 and dropped >= 3
}
