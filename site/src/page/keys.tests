// The orders that are given by the keys' cursor.
import test_tabs { wait }
import ../land/roadway
import ../picture/markers
import ../visits { open_paused }
import ./words

with test_tabs

test "the keys alone can place and remove a shovel, and draw and close a ramp" {
  set_time_limit(10m)
  visit = open_paused(1100, 700)
  tab = visit.tab

  // The first press only shows where the cursor is.
  tab.press("e")
  expect visit.hint() == "Sandstone, waste. Press E for a shovel, or Q for a ramp."
  tab.press("s")
  visit.press_keys("ddddddd")
  expect visit.hint() == "Malachite, 0.50% copper. Press E for a shovel, or Q for a ramp."
  visit.draw()
  expect visit.shows(roadway.on_ramp(visit.twin.mine.land, 1, 37, 0.5), markers.cursor)

  tab.press("e")
  wait(300ms)
  expect visit.hint()
    == "A shovel on the malachite, with 0 trucks on the way. Press E to remove it, or M to move it."
  tab.press("e")
  wait(300ms)
  expect visit.hint().starts_with("Malachite")

  tab.press("q")
  visit.press_keys("ddddddd")
  expect visit.hint().ends_with("m ramp, which loaded trucks can climb. Press Q to build it.")
  tab.press("q")
  expect visit.hint().ends_with("m ramp, which loaded trucks can climb. Press E to close it.")
  tab.press("e")
  expect tab.is_visible("Undo")

  tab.press("q")
  tab.press("escape")
  expect visit.hint() == words.instructions
}

test "M picks up the shovel at the cursor, M or E puts it down, and Escape leaves it" {
  set_time_limit(10m)
  visit = open_paused()
  (tab, (last_key, layer)) =
    (visit.tab, each(("m", "Azurite"), ("e", "Azurite"), ("escape", "Malachite")))
  visit.press_keys("esdddddddm")
  expect visit.hint() == "Malachite, 0.50% copper. Press E for a shovel, or Q for a ramp."

  tab.press("e")
  wait(50ms)
  visit.press_keys("mss")
  expect visit.hint()
    == "Press M or E to put the shovel on the azurite, or Escape to leave it where it is."
  tab.press(last_key)
  rows = visit.board()
  expect rows.size == 6 and rows.count(row => row[0] == layer) == 2
}

test "a key that's held down places just one shovel" {
  set_time_limit(10m)
  visit = open_paused()
  tab = visit.tab
  tab.press("e")
  tab.key_down("e")
  for _ in 0..3 { tab.key_repeat("e") }
  tab.key_up("e")
  shovels = visit.shovels()
  expect shovels.size == 6 and shovels.count(layer => layer == "Sandstone") == 2
}

test "a fifteenth shovel is refused, and the player is told" {
  set_time_limit(10m)
  visit = open_paused()
  visit.press_keys("esddddddd" + "ed".repeat(9))
  expect visit.messages() == ""

  visit.press_keys("e")
  expect visit.messages() == "Every shovel is out. Click one to remove it."
  shovels = visit.shovels()
  expect shovels.size == 14 and shovels.count(layer => layer == "Malachite") == 10
}
