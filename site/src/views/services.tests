// On a phone, the services are in a dock that scrolls.
import random
import test_tabs { BrowserTab, css, open_blank_tab, wait }
import ../rules/examples
import ./reading { saved_plan, select }

with test_tabs

const slider = "Slowdown of Fraud"

fn open_phone() -> BrowserTab {
  tab = open_blank_tab()
  tab.add_touch_screen()
  tab.visit("/")
  tab.resize(390, 800)
  tab
}

// Puts a finger on the slider, at a share of its width, and moves it by that many pixels.
fn swipe(tab: BrowserTab, along: F64, right: F64, down: F64) {
  box = tab.bounding_box(slider)
  (x, y) = (box.width * along, box.height / 2.0)
  tab.finger_down(slider, x, y)
  tab.finger_move(slider, x + right, y + down)
  tab.finger_up()
}

// How far the dock has been scrolled.
fn scrolled(tab: BrowserTab) -> F64 {
  tab.bounding_box(css("aside")).y - tab.bounding_box(css("aside > header")).y
}

test "a swipe that begins on a slider's track only scrolls, and its handle can be dragged" {
  set_time_limit(120s)
  tab = open_phone()
  tab.hover(slider)
  before = scrolled(tab)
  swipe(tab, 0.75, 0.0, -120.0)
  expect scrolled(tab) > before + 60.0
  expect saved_plan(tab) == examples.checkout() and tab.is_disabled("Undo")
  expect tab.value(slider) == "20"

  swipe(tab, 0.2, 270.0, 0.0)
  expect saved_plan(tab).faults.get("Fraud") == :slow(100) and tab.value(slider) == "100"
  tab.click("Undo")
  expect tab.value(slider) == "20" and tab.is_disabled("Undo")
}

// The edit that's undone would be lost to Redo by any change, even one that's taken back.
test "a swipe up or down changes nothing, wherever it begins and however it slants" {
  set_time_limit(5m)
  tab = open_phone()
  tab.click("Heal all")
  tab.click("Undo")
  if each(false, true) { select(tab, "Score risk") }

  var rng = random.new(1)
  for round in 0..36 {
    down = (40.0 + 100.0 * rng.float()) * [1.0, -1.0][rng.below(2)]
    right = down * (1.6 * rng.float() - 0.8)
    tab.hover(slider)
    if round % 2 == 0 {
      // The handle is about a fifth of the way along.
      swipe(tab, if round % 3 == 0 { 0.17 + 0.06 * rng.float() } else { rng.float() }, right, down)
    } else {
      page = tab.bounding_box(css(".app"))
      (x, y) = (10.0 + 370.0 * rng.float(), 150.0 + 640.0 * rng.float() - page.y)
      tab.finger_down(css(".app"), x, y)
      tab.finger_move(css(".app"), x + right, y + down)
      tab.finger_up()
    }

    wait(1s)
    expect saved_plan(tab) == examples.checkout() and tab.value(slider) == "20"
    expect tab.is_disabled("Undo") and tab.is_enabled("Redo")
  }
}
