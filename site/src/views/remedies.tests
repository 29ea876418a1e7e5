// A way out does what it said when it was pressed, or else nothing.
import random
import test_tabs { BrowserTab, css, wait }
import ../rules/examples
import ../rules/plan { Plan }
import ../rules/samples { node }
import ./driving { enter, open_screen, show_plan, show_report }
import ./reading { saved_call, saved_plan }

with test_tabs

type Pointer = mouse | finger

fn open_timeouts(pointer: Pointer) -> BrowserTab {
  tab = open_screen(1300, 1000, has_touch: pointer == :finger)
  show_report(tab, "Timeouts")
  tab
}

fn way(place: Int) -> Text { css(".remedies button:nth-of-type({place}) span") }

// Presses a place on the screen, whatever comes to be there, as a person does.
fn press(tab: BrowserTab, target: Str, pointer: Pointer, times: Int = 1) {
  if pointer == :mouse { tab.point_at(target, 20.0, 10.0) }
  if pointer == :mouse and times == 2 { return tab.double_click(target) }

  // The target may go at the first tap, so a finger finds its place from the page's corner.
  (box, page) = (tab.bounding_box(target), tab.bounding_box(css(".app")))
  for _ in 0..times {
    if pointer == :mouse {
      tab.pointer_down()
      tab.pointer_up()
    } else {
      tab.finger_down(css(".app"), box.x - page.x + 20.0, box.y - page.y + 10.0)
      tab.finger_up()
    }
  }
}

fn retries(tab: BrowserTab) -> List<Int> {
  names = ["Checkout page", "Place the order", "Take payment", "Score risk"]
  names.map(name => Int(saved_call(tab, name).retries))
}

test "a way out that's pressed while an entry is being typed changes no other call" {
  set_time_limit(120s)
  pointer = each(Pointer.mouse, :finger)
  tab = open_timeouts(pointer)
  tab.click(css(".budget .link", text: "Checkout page"))
  tab.type("Retries", "0")
  press(tab, css("span", text: "Drop a retry from “Take payment”"), pointer)
  expect retries(tab) is [0, 1, 0 | 1, 2]
}

test "a way out that's pressed after Enter is taken" {
  set_time_limit(120s)
  pointer = each(Pointer.mouse, :finger)
  tab = open_timeouts(pointer)
  tab.click(css(".budget .link", text: "Checkout page"))
  enter(tab, "Retries", "0")
  press(tab, css("span", text: "Drop a retry from “Take payment”"), pointer)
  expect retries(tab) == [0, 1, 0, 2] and tab.texts(css(".offer b")) == ["5.00×"]
}

test "a double click on a way out is one press, and two clicks a second apart are two" {
  set_time_limit(120s)
  tab = open_timeouts(:mouse)
  tab.double_click(css("span", text: "Drop a retry from “Checkout page”"))
  expect retries(tab) == [0, 1, 1, 2] and tab.texts(css(".offer b")) == ["3.25×"]
  tab.click("Undo")
  expect saved_plan(tab) == examples.checkout() and tab.is_disabled("Undo")

  for _ in 0..2 {
    wait(1s)
    press(tab, way(1), :mouse)
  }

  expect retries(tab) == [0, 0, 1, 2]
}

// It offers every kind of way out: a finer step, retries, pauses, a lock and a longer deadline.
fn crowded_plan() -> Plan {
  tree = node("A", 10, children: [
    node("B", 20, retries: 2, pause: 60),
    node("C", 30, retries: 1),
    node("D", 10, timeout: 200, is_locked: true),
  ])

  Plan { deadline: 520, round_to: 50, tree }
}

// What a button's words ask for.
fn as_said(take plan: Plan, words: Str) -> Plan {
  if words.words().list().find_where(word => word == "ms") is some(at) {
    number = words.words().list()[at - 1].replace(",", "").to_int() else panic("it gives a time")
    if words.starts_with("Round to") { plan.round_to = number } else { plan.deadline = number }
    return plan
  }

  for edit child in plan.tree.children {
    name = "“{child.call.name}”"
    if words == "Drop a retry from {name}" and child.call.retries > 0 { child.call.retries -= 1 }
    if words == "Drop the pauses from {name}" { child.call.pause = 0 }
    if words == "Unlock {name}" { child.call.is_locked = false }
  }

  plan
}

table Field | label: Str      | values: [Int] {
  deadline  | "Deadline (ms)" | [400, 521, 590, 2000]
  retries   | "Retries"       | [0, 1, 3, 4]
  pause     | "Pause (ms)"    | [0, 55, 61, 200]
  work      | "Own work (ms)" | [1, 21, 60, 110]
}

fn Field.entered(self, take plan: Plan, child: Int, value: Int) -> Plan {
  match self {
    :deadline => plan.deadline = value
    :retries => plan.tree.children[child].call.retries = value
    :pause => plan.tree.children[child].call.pause = value
    :work => plan.tree.children[child].call.work = value
  }

  plan
}

test "every kind of way out does just what it says, pressed once or twice" {
  set_time_limit(5m)
  pointer = each(Pointer.mouse, :finger)
  tab = open_timeouts(pointer)
  show_plan(tab, crowded_plan())
  expect tab.texts(css(".remedies span")) == [
    "Round to 10 ms instead",
    "Drop a retry from “B”",
    "Drop the pauses from “B”",
    "Drop a retry from “C”",
    "Unlock “D”",
    "Raise the deadline to 600 ms",
  ]

  for place in 1..=6 {
    for times in 1..=2 {
      show_plan(tab, crowded_plan())
      wait(1s)
      words = tab.texts(way(place))[0]
      press(tab, way(place), pointer, times: times)
      expect saved_plan(tab) == as_said(crowded_plan(), words)
      expect saved_plan(tab) != crowded_plan()
    }
  }
}

test "whatever is being typed, it's kept, and a way out does what it said or nothing" {
  set_time_limit(5m)
  pointer = each(Pointer.mouse, :finger)
  tab = open_timeouts(pointer)
  var rng = random.new(1), taken = 0
  for place in 1..=6 {
    for field in Field.all {
      (child, value) = (rng.below(2), field.values[rng.below(4)])
      show_plan(tab, crowded_plan())
      wait(1s)
      tab.click(css(".budget .link", text: crowded_plan().tree.children[child].call.name))
      tab.type(field.label, "{value}")
      words = tab.texts(way(place))[0]
      press(tab, way(place), pointer, times: 1 + rng.below(2))

      (typed, after) = (field.entered(crowded_plan(), child, value), saved_plan(tab))
      expect after == typed or after == as_said(typed, words)
      expect typed == crowded_plan() or field.entered(after, child, value) == after
      if after != typed { taken += 1 }
    }
  }

  // An entry doesn't stop every press.
  expect taken >= 3
}

test "a way out doesn't overwrite an entry in the very field that it would change" {
  set_time_limit(120s)
  pointer = each(Pointer.mouse, :finger)
  tab = open_timeouts(pointer)
  for (field, value, place) in [(Field.retries, 3, 2), (:pause, 59, 3), (:deadline, 521, 6)] {
    show_plan(tab, crowded_plan())
    wait(1s)
    tab.click(css(".budget .link", text: "B"))
    words = tab.texts(way(place))
    tab.type(field.label, "{value}")
    press(tab, way(place), pointer)
    expect saved_plan(tab) == field.entered(crowded_plan(), 0, value)
    expect tab.texts(way(place)) == words
  }
}

test "a double tap doesn't take the way out that an entry has just put in its place" {
  set_time_limit(120s)
  tab = open_timeouts(:finger)
  show_plan(tab, crowded_plan())
  wait(1s)
  tab.type("Deadline (ms)", "590")
  press(tab, way(1), :finger, times: 2)
  expect tab.texts(way(1)) == ["Round to 25 ms instead"]
  expect saved_plan(tab) == Plan { ..crowded_plan(), deadline: 590 }

  wait(1s)
  press(tab, way(1), :finger)
  expect saved_plan(tab).round_to == 25
}

test "a way out works by keyboard, and Tab then goes to those that are left" {
  set_time_limit(120s)
  tab = open_timeouts(:mouse)
  tab.press_in(css(".remedies button:first-of-type"), "enter")
  tab.press("tab")
  tab.press("space")
  expect retries(tab) == [0, 0, 1, 2]
}
