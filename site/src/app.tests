import test_tabs { css, open_tab }
import ./driver {
  Silence, bubble, first_opening, give, ledge, mended_taps, mix_ups, review, tally, tap_out, trays,
}

test "five numbered puppets stand on the stage" with test_tabs {
  expect open_tab("/").texts(css(".stage .puppet")) == ["1", "2", "3", "4", "5"]
}

test "the example in README.md works as it's shown" with test_tabs, Loudspeaker = Silence {} {
  tab = open_tab("/")
  expect trays(tab) == "EFKMT GIRVZ HJPSY ANOUWX BCDLQ" and tally(tab)[0] == "9 of 13 words right"
  give(tab, "F", 2)
  expect ledge(tab) == "Fox takes F. That mends KING, KISS." and mix_ups(tab) == ["SOME"]
  give(tab, "H", 4)
  expect tally(tab) == ["13 of 13 words right", "2 letters moved, par 2"]
  tab.click("Curtain up")
  for digit in mended_taps.replace(" ", "").chars { tab.press("{digit}") }
  expect review(tab)[0] == "A triumph! ★★★"
}

test "keys do nothing behind the help" with test_tabs {
  tab = open_tab("/")
  tab.click("How to play")
  expect tab.has_text(css("dialog"), "out of the 2,404 that it knows")
  give(tab, "K", 5)
  tab.click("On with the show")
  expect trays(tab) == first_opening
}

test "a word can be performed with the browser's real sound" with test_tabs {
  set_time_limit(120s)
  tab = open_tab("/")
  tab.click("Curtain up")
  tap_out(tab, "131")
  expect bubble(tab) == ["THE"]
}

test "random play leaves each letter on show exactly once"
    with test_tabs, Loudspeaker = Silence {} {
  set_time_limit(180s)
  tab = open_tab("/")
  tab.run_random_steps(60)
  expect trays(tab).replace(" ", "").bytes.sorted() == "ABCDEFGHIJKLMNOPQRSTUVWXYZ".bytes
}
