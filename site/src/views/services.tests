// On a phone, the services are in a dock that scrolls.
import random
import test_tabs { BrowserTab, css, wait }
import ../rules/examples
import ./driving { open_screen, select }
import ./reading { saved_plan }

with test_tabs

const slider = "Slowdown of Fraud"

fn open_phone() -> BrowserTab { open_screen(390, 800, has_touch: true) }

// Puts a finger on the slider, at a share of its width, and moves it by that many pixels.
fn swipe(tab: BrowserTab, along: F64, right: F64, down: F64) {
  box = tab.bounding_box(slider)
  (x, y) = (box.width * along, box.height / 2.0)
  tab.finger_down(slider, x, y)
  tab.finger_move(slider, x + right, y + down)
  tab.finger_up()
}

// How far the dock has been scrolled.
fn scrolled(tab: BrowserTab) -> F64 {
  tab.bounding_box(css("aside")).y - tab.bounding_box(css("aside > header")).y
}

test "a swipe that begins on a slider's track only scrolls, and its handle can be dragged" {
  set_time_limit(120s)
  tab = open_phone()
  tab.hover(slider)
  before = scrolled(tab)
  swipe(tab, 0.75, 0.0, -120.0)
  expect scrolled(tab) > before + 60.0
  expect saved_plan(tab) == examples.checkout() and tab.is_disabled("Undo")
  expect tab.value(slider) == "20"

  swipe(tab, 0.2, 270.0, 0.0)
  expect saved_plan(tab).faults.get("Fraud") == :slow(100) and tab.value(slider) == "100"
  tab.click("Undo")
  expect tab.value(slider) == "20" and tab.is_disabled("Undo")
}

// Where a move ends. It's turned round if it would leave the screen.
fn end_within(size: F64, start: F64, move: F64) -> F64 {
  if 0.0 < start + move < size { start + move } else { start - move }
}

// The edit that's undone would be lost to Redo by any change, even one that's taken back.
test "a swipe up or down changes nothing, wherever it begins and however it slants" {
  set_time_limit(5m)
  tab = open_phone()
  tab.click("Heal all")
  tab.click("Undo")
  if each(false, true) { select(tab, "Score risk") }

  var rng = random.new(1)
  for round in 0..36 {
    down = (40.0 + 100.0 * rng.float()) * [1.0, -1.0][rng.below(2)]
    right = down * (1.6 * rng.float() - 0.8)
    tab.hover(slider)
    (box, page) = (tab.bounding_box(slider), tab.bounding_box(css(".app")))

    // The handle is about a fifth of the way along the slider.
    (x, y) = match round % 4 {
      0 => (box.x + box.width * (0.17 + 0.06 * rng.float()), box.y + box.height / 2.0)
      1 => (box.x + box.width * rng.float(), box.y + box.height * rng.float())
      else => (2.0 + 386.0 * rng.float(), 2.0 + 796.0 * rng.float())
    }

    tab.finger_down(css(".app"), x, y - page.y)
    tab.finger_move(css(".app"), end_within(390.0, x, right), end_within(800.0, y, down) - page.y)
    tab.finger_up()
    wait(1s)
    expect saved_plan(tab) == examples.checkout() and tab.value(slider) == "20"
    expect tab.is_disabled("Undo") and tab.is_enabled("Redo")
  }
}

fn slowdown(tab: BrowserTab) -> Int {
  health = saved_plan(tab).faults.get("Fraud")
  some(:slow(times)) = health else panic("Fraud is slow")
  expect tab.value(slider) == "{times}" and tab.texts(css(".slowdown span")) == ["{times}×"]
  times
}

test "the page follows a finger that's still sliding, and a short slide counts too" {
  set_time_limit(120s)
  tab = open_phone()
  box = tab.bounding_box(slider)
  (x, y) = (box.width * 0.2, box.height / 2.0)
  tab.finger_down(slider, x, y)
  tab.finger_move(slider, x + 100.0, y + 10.0)
  expect 45 <= slowdown(tab) <= 55
  tab.finger_up()

  tab.click("Undo")
  swipe(tab, 0.2, 18.0, 0.0)
  expect 23 <= slowdown(tab) <= 28
}

test "after a tap on the track, the handle is where the plan has it" {
  set_time_limit(120s)
  tab = open_phone()
  tab.tap(slider)
  expect slowdown(tab) is 20 | 51
}

test "the mouse and the keys work a slider, even after a swipe" {
  set_time_limit(120s)
  tab = open_phone()
  swipe(tab, 0.75, 0.0, -40.0)
  tab.press_in(slider, "right")
  expect slowdown(tab) == 21

  box = tab.bounding_box(slider)
  tab.point_at(slider, box.width / 2.0, box.height / 2.0)
  tab.pointer_down()
  expect slowdown(tab) == 51
  tab.point_at(slider, box.width, box.height / 2.0)
  tab.pointer_up()
  expect slowdown(tab) == 100
}
