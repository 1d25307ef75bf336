import test_tabs { css, open_tab }
import ../driver { first_opening, open_on, trays }

with test_tabs

test "a letter can be dragged to a tray or to a puppet, and clicking still works afterward" {
  set_time_limit(120s)
  tab = open_tab("/")
  tab.drag("Letter K", css(".tray.of-frog"))
  tab.drag("Letter Z", css(".puppet.of-king"))
  expect trays(tab) == "EFMT GIRV HJPSYZ ANOUWX BCDKLQ"
  expect tab.count(css(".carried, .target, .forecast")) == 0
  tab.click("Letter A")
  tab.click("Mouse, key 1")
  expect trays(tab) == "AEFMT GIRV HJPSYZ NOUWX BCDKLQ"
}

test "a letter stays home if it's dropped on nobody, or dragged during a performance" {
  set_time_limit(120s)
  tab = open_tab("/")
  tab.drag("Letter K", css("h1"))
  expect tab.count(css(".forecast")) == 0
  tab.click("Perform")
  tab.drag("Letter K", css(".tray.of-frog"))
  expect trays(tab) == first_opening and tab.count(css(".tapped")) == 0
}

test "a finger's drag may be interrupted by the browser or by a key" {
  set_time_limit(120s)
  tab = open_on(:touch_screen)
  tab.finger_down("Letter K", 10.0, 10.0)
  tab.finger_move(css(".tray.of-owl"), 20.0, 20.0)
  expect tab.texts(css(".carried")) == ["K"] and tab.count(css(".target.of-owl")) == 1
  tab.cancel_touch()
  expect trays(tab) == first_opening and tab.count(css(".carried, .target, .forecast")) == 0

  tab.finger_down("Letter K", 10.0, 10.0)
  tab.finger_move(css(".tray.of-owl"), 20.0, 20.0)
  tab.press("5")
  tab.finger_up()
  expect trays(tab) == "EFMT GIRVZ HJPSY ANOUWX BCDKLQ"
}

test "a drag ends if the curtain goes up while the finger is down" {
  set_time_limit(120s)
  tab = open_on(:touch_screen)
  tab.finger_down("Letter K", 10.0, 10.0)
  is_lifted_first = each(false, true)
  if is_lifted_first { tab.finger_move(css(".tray.of-fox"), 20.0, 20.0) }
  tab.press_in("Curtain up", "enter")
  expect tab.texts(css(".cue-letter.next")) == ["T1"]
  tab.finger_move(css(".tray.of-owl"), 20.0, 20.0)
  in_the_air = tab.count(css(".carried, .target, .forecast"))
  tab.finger_up()
  expect (in_the_air, tab.count(css(".tapped, .forecast")), trays(tab)) == (0, 0, first_opening)
}
