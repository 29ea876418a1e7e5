// On a phone, the services are in a dock that scrolls.
import test_tabs { BrowserTab, css, open_blank_tab }
import ../rules/examples
import ./reading { saved_plan }

with test_tabs

const slider = "Slowdown of Fraud"

fn open_phone() -> BrowserTab {
  tab = open_blank_tab()
  tab.add_touch_screen()
  tab.visit("/")
  tab.resize(390, 800)
  tab
}

// Puts a finger on the slider, at a share of its width, and moves it by that many pixels.
fn swipe(tab: BrowserTab, along: F64, right: F64, down: F64) {
  box = tab.bounding_box(slider)
  (x, y) = (box.width * along, box.height / 2.0)
  tab.finger_down(slider, x, y)
  tab.finger_move(slider, x + right, y + down)
  tab.finger_up()
}

// How far the dock has been scrolled.
fn scrolled(tab: BrowserTab) -> F64 {
  tab.bounding_box(css("aside")).y - tab.bounding_box(css("aside > header")).y
}

test "a swipe that begins on a slider's track only scrolls, and its handle can be dragged" {
  set_time_limit(120s)
  tab = open_phone()
  tab.hover(slider)
  before = scrolled(tab)
  swipe(tab, 0.75, 0.0, -120.0)
  expect scrolled(tab) > before + 60.0
  expect saved_plan(tab) == examples.checkout() and tab.is_disabled("Undo")
  expect tab.value(slider) == "20"

  swipe(tab, 0.2, 270.0, 0.0)
  expect saved_plan(tab).faults.get("Fraud") == :slow(100) and tab.value(slider) == "100"
  tab.click("Undo")
  expect tab.value(slider) == "20" and tab.is_disabled("Undo")
}
