// Scrolling the panel and setting its sliders, by finger.
import test_tabs { BrowserTab, css, wait }
import ../visits { open, open_paused }

with test_tabs

// Places in this are places in the window.
const page = css("main")

// Each slider's label, and where its knob is.
fn sliders(tab: BrowserTab) -> List<Text> {
  tab.texts(css(".slider span")) + [tab.value("Target grade"), tab.value("Trucks")]
}

const as_opened: List<Text> = ["Target 1.10%", "30 trucks", "11000", "30"]

// The top of what's in the panel, which goes up as it's scrolled.
fn top(tab: BrowserTab) -> F64 { tab.bounding_box(css(".blend")).y }

test "a swipe up from a slider's track scrolls the panel, and sets nothing" {
  set_time_limit(10m)
  visit = open(390, 664, is_phone: true)
  (tab, (x, y)) = (visit.tab, each((330.0, 496.0), (284.0, 580.0)))
  at_rest = top(tab)
  tab.finger_down(page, x, y)
  for up in [5.0, 20.0, 100.0] {
    expect sliders(tab) == as_opened
    tab.finger_move(page, x, y - up)
  }

  tab.finger_up()
  wait(300ms)
  expect top(tab) < at_rest - 50.0 and sliders(tab) == as_opened

  tab.press("3")
  visit.skip(15s)
  expect tab.texts(css("#score")) == ["100%"]
}

test "a slide along a slider sets it as it goes, and so does a tap" {
  set_time_limit(10m)
  tab = open(390, 664, is_phone: true).tab
  tab.finger_down(page, 202.0, 496.0)
  tab.finger_move(page, 371.0, 496.0)
  expect sliders(tab) == ["Target 2.20%", "30 trucks", "22000", "30"]
  tab.finger_up()

  tab.finger_down(page, 283.0, 580.0)
  tab.finger_up()
  expect sliders(tab) == ["Target 2.20%", "0 trucks", "22000", "0"]
}

// All that the panel's controls can set or open.
fn settings(tab: BrowserTab) -> List<Text> {
  sliders(tab) + tab.texts(css(`.panel [aria-pressed="true"], .panel label:has(:checked), dialog`))
}

// Each is the places that a finger goes by, from where it lands. Two begin barely more up than
// across, one is straight, and two wander along a track first.
const swipes: List<List<(F64, F64)>> = [
  [(30.0, -32.0), (30.0, -60.0)],
  [(-30.0, -32.0), (-30.0, -60.0)],
  [(0.0, -60.0)],
  [(-12.0, 0.0), (-12.0, -60.0)],
  [(8.0, 2.0), (12.0, -20.0), (-70.0, -60.0)],
]

test "no touch that scrolls the panel sets anything for a moment, whatever control it begins on" {
  set_time_limit(10m)
  (width, height) = each((390, 664), (320, 640), (844, 390))
  tab = open_paused(width, height, is_phone: true).tab
  (before, at_rest, panel) = (settings(tab), top(tab), tab.bounding_box(css(".panel")))
  in_view = tab.bounding_boxes(css(".panel :is(input, button)"))
    .filter(control => control.y + control.height / 2.0 < F64(height))
  expect not in_view.is_empty()

  for control in in_view {
    for nth, swipe in swipes {
      (x, y) =
        (control.x + control.width * (0.1 + F64(nth) * 0.2), control.y + control.height / 2.0)
      tab.finger_down(page, x, y)
      for (right, down) in swipe {
        expect settings(tab) == before
        tab.finger_move(page, x + right, y + down)
      }

      expect settings(tab) == before
      tab.finger_up()
      expect top(tab) < at_rest and settings(tab) == before

      tab.finger_down(page, 5.0, panel.y + 20.0)
      tab.finger_move(page, 5.0, panel.y + 150.0)
      tab.finger_up()
      expect top(tab) == at_rest
    }
  }
}

test "a second finger that lands on a slider while the panel is scrolling sets nothing" {
  set_time_limit(10m)
  tab = open(390, 664, is_phone: true).tab
  at_rest = top(tab)
  tab.finger_down(page, 60.0, 440.0)
  tab.finger_move(page, 60.0, 380.0)
  track = tab.bounding_box("Target grade")
  tab.finger_down(page, 330.0, track.y + track.height / 2.0, finger: 2)
  expect top(tab) < at_rest and sliders(tab) == as_opened

  tab.finger_up(finger: 2)
  tab.finger_up()
  expect sliders(tab) == as_opened
}

test "the keys and the mouse still set a slider after a finger has scrolled from it" {
  set_time_limit(10m)
  tab = open(390, 664, is_phone: true).tab
  tab.finger_down(page, 330.0, 496.0)
  tab.finger_move(page, 330.0, 456.0)
  tab.finger_up()
  tab.press_in("Target grade", "right")
  expect tab.is_visible("Target 1.15%")

  tab.point_at("Target grade", 2.0, 12.0)
  tab.pointer_down()
  expect tab.is_visible("Target 0.60%")
}

// Chromium gives a touch to the picture if it lands within a few pixels of it.
test "a touch on the panel's very edge gives no order, though the pit goes on behind it" {
  set_time_limit(10m)
  visit = open_paused(390, 664, is_phone: true)
  tab = visit.tab
  tab.click("Zoom in")
  for _ in 0..3 { tab.press_in(css("canvas"), "up") }
  edge = tab.bounding_box(css(".panel")).y
  tab.finger_down(page, 60.0, edge + 3.0)
  tab.finger_move(page, 60.0, edge + 3.0 - each(0.0, 100.0))
  tab.finger_up()
  expect visit.messages() == "" and visit.board().size == 5
}
