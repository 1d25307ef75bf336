import test_tabs { BrowserTab, css, open_blank_tab }
import ../driver { Silence }
import ../loudspeaker { Loudspeaker }

with test_tabs, Loudspeaker = Silence {}

fn touch_screen(mode: Str) -> BrowserTab {
  tab = open_blank_tab()
  tab.add_touch_screen()
  tab.visit("/")
  tab.click(mode)
  tab
}

test "a finger may land on the next key before the last one has lifted" {
  set_time_limit(120s)
  tab = touch_screen("Perform")
  tab.finger_down("Mouse, key 1", 20.0, 20.0)
  tab.finger_down("King, key 3", 20.0, 20.0, finger: 2)
  tab.finger_up()
  tab.finger_up(finger: 2)
  expect tab.texts(css(".tapped:not(.slipped)")) == ["T1", "H3"]
}
