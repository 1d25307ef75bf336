import test_tabs { css, open_tab }
import ../driver { Silence, give }
import ../loudspeaker { Loudspeaker }

with test_tabs, Loudspeaker = Silence {}

test "on a phone, a narrow tray's forecast isn't hidden by its neighbor's" {
  set_time_limit(120s)
  tab = open_tab("/")
  tab.resize(320, 640)
  for letter in "GIRVZHJPSYANOUWX".chars { give(tab, "{letter}", 1) }
  tab.press("k")
  spoiled = tab.bounding_box(css("#forecast-fox > :last-child"))
  expect not spoiled.overlaps(tab.bounding_box(css("#forecast-king")))
}
