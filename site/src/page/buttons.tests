// The buttons over the picture, in small windows.
import test_tabs { css, wait }
import ../visits { open }

with test_tabs

test "on a narrow phone, a tap on the middle of How to play opens the help" {
  set_time_limit(10m)
  (width, height) = each((320, 640), (344, 740), (360, 740), (390, 664))
  tab = open(width, height, is_phone: true).tab
  help = tab.bounding_box("How to play")
  tab.finger_down(css("main"), help.x + help.width / 2.0, help.y + help.height / 2.0)
  tab.finger_up()
  expect tab.is_visible(css("dialog"))

  tab.click("Close")
  expect tab.is_disabled("Zoom out")
}
