// The buttons over the picture, in small windows.
import test_tabs { css, wait }
import ../visits { open, open_paused }

with test_tabs

test "on a narrow phone, a tap on the middle of How to play opens the help" {
  set_time_limit(10m)
  (width, height) = each((320, 640), (344, 740), (360, 740), (390, 664))
  tab = open(width, height, is_phone: true).tab
  help = tab.bounding_box("How to play")
  tab.finger_down(css("main"), help.x + help.width / 2.0, help.y + help.height / 2.0)
  tab.finger_up()
  expect tab.is_visible(css("dialog"))

  tab.click("Close")
  expect tab.is_disabled("Zoom out")
}

// Every 8 pixels across the phones, and then some that are held sideways, a tablet and a desktop.
const windows: List<(Int, Int)> = List.filled_by(16, nth => (320 + nth * 8, 568 + nth % 3 * 86))
  + [(568, 320), (844, 390), (768, 1024), (1000, 500), (1280, 800)]

test "in any window from 320 pixels wide, the picture's buttons are whole and nothing covers them" {
  set_time_limit(10m)
  (is_phone, has_messages) = (each(true, false), each(false, true))
  visit = open_paused(390, 664, is_phone: is_phone)
  tab = visit.tab

  // Each shovel that's put on the pit's floor gets a message.
  if has_messages {
    visit.press_keys("esssssededede")
    wait(500ms)
    expect tab.count(css(".toast")) >= 3
  }

  for (width, height) in windows {
    tab.resize(width, height)
    (picture, buttons) = (tab.bounding_box(css("canvas")), tab.bounding_boxes(css(".stage button")))
    expect buttons.size == 6
    for nth, button in buttons {
      expect 0.0 <= button.x and button.x + button.width <= F64(width)
      expect 0.0 <= button.y and button.y + button.height <= picture.height
      expect not buttons[..nth].any(other => other.overlaps(button))
      expect not (has_messages and tab.bounding_box(css(".toasts")).overlaps(button))
    }

    expect not tab.overflows_horizontally(css(".stage button"))
    if has_messages {
      // The newest can be read whole.
      list = tab.bounding_box(css(".toasts"))
      newest = tab.bounding_boxes(css(".toast")).first() else panic("there are three")
      expect 0.0 <= list.y <= newest.y and newest.y + newest.height <= list.y + list.height + 1.0
    }
  }
}
