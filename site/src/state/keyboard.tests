import test_tabs { css, open_tab }
import ../driver { Silence, bubble, first_opening, trays }
import ../loudspeaker { Loudspeaker }

with test_tabs, Loudspeaker = Silence {}

test "a letter and then a digit moves that letter, and Backspace undoes it" {
  tab = open_tab("/")
  tab.press(each("k", "shift+k"))
  tab.press("5")
  expect trays(tab) == "EFMT GIRVZ HJPSY ANOUWX BCDKLQ"
  tab.press("backspace")
  expect trays(tab) == first_opening
}

test "Escape puts a letter back, and the browser's own shortcuts don't pick one up" {
  tab = open_tab("/")
  for key in ["k", "escape", "5", "ctrl+f", "5"] { tab.press(key) }
  expect trays(tab) == first_opening
}

test "only the five keys perform, and one that's held down taps once" {
  tab = open_tab("/")
  tab.click("Curtain up")
  tab.key_down("1")
  tab.key_repeat("1")
  tab.key_up("1")
  for key in ["h", "6", "0"] { tab.press(key) }
  expect tab.texts(css(".cue-letter.next")) == ["H3"]
  for key in ["2", "backspace", "3", "1"] { tab.press(key) }
  expect bubble(tab) == ["THE"]
}

test "a Space that's held down ends the word, and doesn't press the button that has the focus" {
  tab = open_tab("/")
  tab.click("Ad lib")
  for key in ["4", "space", "1", "3", "1"] { tab.press(key) }
  tab.focus("Clear")
  tab.key_down("space")
  tab.key_repeat("space")
  tab.key_up("space")
  expect tab.texts(css(".transcript")) == ["A THE"]
}

test "holding any key does just what one press does, in any mode and wherever the focus is" {
  set_time_limit(120s)
  mode = each("Rehearse", "Perform", "Ad lib")
  key = each("space", "enter", "backspace", "escape", "2", "k")
  focused = each("Undo", "Owl, key 4")
  seen = [0, 1].map(repeats => {
    tab = open_tab("/", browser: "with {repeats} repeats")
    tab.click(mode)
    for earlier in ["f", "2", "h", "4"] { tab.press(earlier) }
    tab.focus(focused)
    tab.key_down(key)
    for _ in 0..repeats { tab.key_repeat(key) }
    tab.key_up(key)
    (tab.texts(css(".leaf, .ledge, .tile")), tab.count(css(".tapped")))
  })

  expect seen[1] == seen[0]
}
