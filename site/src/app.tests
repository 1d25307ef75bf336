import test_tabs { BoundingBox, css, open_tab, wait }
import ./driver { Silence, bubble, choose_play, first_opening, give, tap_out, trays }

test "five numbered puppets stand on the stage" with test_tabs {
  expect open_tab("/").texts(css(".stage .puppet")) == ["1", "2", "3", "4", "5"]
}

test "keys do nothing behind the help" with test_tabs {
  tab = open_tab("/")
  tab.click("How to play")
  expect tab.has_text(css("dialog"), "out of the 2,404 that it knows")
  give(tab, "K", 5)
  tab.click("On with the show")
  expect trays(tab) == first_opening
}

test "a word can be performed with the browser's real sound" with test_tabs {
  set_time_limit(120s)
  tab = open_tab("/")
  tab.click("Curtain up")
  tap_out(tab, "131")
  expect bubble(tab) == ["THE"]
}

test "the longest play fits a small phone, with the keys in view" with test_tabs {
  set_time_limit(120s)
  tab = open_tab("/")
  tab.resize(360, 640)
  choose_play(tab, 7)
  expect not tab.overflows_horizontally(css("html, .show"))
  keys = tab.bounding_box(css(".trays"))
  expect keys.y + keys.height <= 640.0
}

test "on a phone, the page scrolls to the stage for a show, and then to the review" with test_tabs {
  set_time_limit(120s)
  tab = open_tab("/")
  tab.resize(390, 700)
  tab.click("Curtain up")
  tab.click("Tap it for me")
  wait(1s)
  expect tab.bounding_box(css(".stage")).y >= tab.bounding_box(css(".show")).y
  wait(30s)
  review = tab.bounding_box(css(".review"))
  expect 0.0 <= review.y and review.y + review.height <= tab.bounding_box(css(".keys")).y
}

test "in a narrow window, Tab doesn't leave the focus behind the keys" with test_tabs {
  set_time_limit(120s)
  tab = open_tab("/")
  tab.resize(900, 900)
  tab.press_in("Rehearse", "tab")
  while not tab.is_focused("Curtain up") { tab.press("tab") }
  expect not tab.bounding_box("Curtain up").overlaps(tab.bounding_box(css(".keys")))
}

test "whatever Tab reaches is in sight, in any window and however tall the trays are"
    with test_tabs, Loudspeaker = Silence {} {
  set_time_limit(180s)
  (width, height) = each((360, 640), (900, 700), (740, 360))
  tab = open_tab("/")
  tab.resize(width, height)
  for letter in each("", "GIRHJPANO").chars { give(tab, "{letter}", 1) }
  tab.focus("Playbill")
  while not tab.is_focused("Fox, key 2") {
    tab.press("tab")
    focused = tab.bounding_box(css(":focus"))

    // A whole page of the book may be taller than the room for it, so its first lines will do.
    middle = focused.y + min(focused.height, 120.0) / 2.0
    expect 0.0 < middle < F64(height)

    keys = tab.bounding_box(css(".keys"))
    is_covered = BoundingBox { ..focused, y: middle, height: 1.0 }.overlaps(keys)
    expect is_covered == (tab.count(css(".keys :focus")) == 1)
  }
}

test "random play leaves each letter on show exactly once"
    with test_tabs, Loudspeaker = Silence {} {
  set_time_limit(180s)
  tab = open_tab("/")
  tab.run_random_steps(60)
  expect trays(tab).replace(" ", "").bytes.sorted() == "ABCDEFGHIJKLMNOPQRSTUVWXYZ".bytes
}
