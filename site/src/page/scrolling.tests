// Scrolling the panel and setting its sliders, by finger.
import test_tabs { BrowserTab, css, wait }
import ../visits { open }

with test_tabs

// Places in this are places in the window.
const page = css("main")

// Each slider's label, and where its knob is.
fn sliders(tab: BrowserTab) -> List<Text> {
  tab.texts(css(".slider span")) + [tab.value("Target grade"), tab.value("Trucks")]
}

const as_opened: List<Text> = ["Target 1.10%", "30 trucks", "11000", "30"]

fn scrolled(tab: BrowserTab) -> F64 {
  tab.bounding_box(css(".panel")).y - tab.bounding_box(css(".blend")).y
}

test "a swipe up from a slider's track scrolls the panel, and sets nothing" {
  set_time_limit(10m)
  visit = open(390, 664, is_phone: true)
  (tab, (x, y)) = (visit.tab, each((330.0, 496.0), (284.0, 580.0)))
  tab.finger_down(page, x, y)
  for up in [5.0, 20.0, 100.0] {
    expect sliders(tab) == as_opened
    tab.finger_move(page, x, y - up)
  }

  tab.finger_up()
  wait(300ms)
  expect scrolled(tab) > 50.0 and sliders(tab) == as_opened

  tab.press("3")
  visit.skip(15s)
  expect tab.texts(css("#score")) == ["100%"]
}

test "a slide along a slider sets it as it goes, and so does a tap" {
  set_time_limit(10m)
  tab = open(390, 664, is_phone: true).tab
  tab.finger_down(page, 202.0, 496.0)
  tab.finger_move(page, 371.0, 496.0)
  expect sliders(tab) == ["Target 2.20%", "30 trucks", "22000", "30"]
  tab.finger_up()

  tab.finger_down(page, 283.0, 580.0)
  tab.finger_up()
  expect sliders(tab) == ["Target 2.20%", "0 trucks", "22000", "0"]
}
