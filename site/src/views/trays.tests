import test_tabs { css, open_tab }
import ../driver { Silence, choose_play, give }
import ../loudspeaker { Loudspeaker }

with test_tabs, Loudspeaker = Silence {}

test "on a phone, a narrow tray's forecast isn't hidden by its neighbor's" {
  set_time_limit(120s)
  tab = open_tab("/")
  tab.resize(320, 640)
  for letter in "GIRVZHJPSYANOUWX".chars { give(tab, "{letter}", 1) }
  tab.press("k")
  spoiled = tab.bounding_box(css("#forecast-fox > :last-child"))
  expect not spoiled.overlaps(tab.bounding_box(css("#forecast-king")))
}

test "each forecast keeps to its own tray, however the letters are shared" {
  set_time_limit(180s)
  tab = open_tab("/")
  tab.resize(each(320, 620), 640)

  // The longest play has counts of two digits.
  choose_play(tab, 7)
  for letter in "ETAHINRDLGWPCYFJKVXZ".chars {
    tab.press("{letter}".lower_ascii())
    trays = tab.bounding_boxes(css(".tray:has(.forecast)"))
    for at, tag in tab.bounding_boxes(css(".forecast")) {
      expect trays[at].x <= tag.x and tag.x + tag.width <= trays[at].x + trays[at].width
    }

    tab.press("1")
  }
}
