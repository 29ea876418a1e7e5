// A way out does what it said when it was pressed, or else nothing.
import test_tabs { BrowserTab, css, open_blank_tab, open_tab, wait }
import ../rules/examples
import ./reading { enter, saved_plan, show_report }

with test_tabs

type Pointer = mouse | finger

const first_way = ".remedies button:first-of-type"

fn open_timeouts(pointer: Pointer) -> BrowserTab {
  tab = open_blank_tab()
  if pointer == :finger { tab.add_touch_screen() }
  tab.visit("/")
  tab.resize(1300, 1000)
  show_report(tab, "Timeouts")
  tab
}

// Presses a place on the screen, whatever comes to be there, as a person does.
fn press(tab: BrowserTab, target: Str, pointer: Pointer) {
  match pointer {
    :mouse => {
      tab.point_at(target, 20.0, 10.0)
      tab.pointer_down()
      tab.pointer_up()
    }
    :finger => {
      tab.finger_down(target, 20.0, 10.0)
      tab.finger_up()
    }
  }
}

// Those of Checkout page, Place the order, Take payment and Score risk.
fn retries(tab: BrowserTab) -> List<Int> {
  calls = saved_plan(tab).tree.calls()
  [0, 13, 15, 16].map(id => Int(calls[id].retries))
}

test "a way out that's pressed while an entry is being typed changes no other call" {
  set_time_limit(120s)
  pointer = each(Pointer.mouse, :finger)
  tab = open_timeouts(pointer)
  tab.click(css(".budget .link", text: "Checkout page"))
  tab.type("Retries", "0")
  press(tab, css("span", text: "Drop a retry from “Take payment”"), pointer)
  expect retries(tab) is [0, 1, 0 | 1, 2]
}

test "a way out that's pressed after Enter is taken" {
  set_time_limit(120s)
  pointer = each(Pointer.mouse, :finger)
  tab = open_timeouts(pointer)
  tab.click(css(".budget .link", text: "Checkout page"))
  enter(tab, "Retries", "0")
  press(tab, css("span", text: "Drop a retry from “Take payment”"), pointer)
  expect retries(tab) == [0, 1, 0, 2] and tab.texts(css(".offer b")) == ["5.00×"]
}

test "a double click on a way out is one press, and two clicks a second apart are two" {
  set_time_limit(120s)
  tab = open_timeouts(:mouse)
  tab.double_click(css("span", text: "Drop a retry from “Checkout page”"))
  expect retries(tab) == [0, 1, 1, 2] and tab.texts(css(".offer b")) == ["3.25×"]
  tab.click("Undo")
  expect saved_plan(tab) == examples.checkout() and tab.is_disabled("Undo")

  for _ in 0..2 {
    wait(1s)
    press(tab, css(first_way), :mouse)
  }

  expect retries(tab) == [0, 0, 1, 2]
}
