import test_tabs { css, open_tab }
import ../driver { Silence, bubble, first_opening, trays }
import ../loudspeaker { Loudspeaker }

with test_tabs, Loudspeaker = Silence {}

test "a letter and then a digit moves that letter, and Backspace undoes it" {
  tab = open_tab("/")
  tab.press(each("k", "shift+k"))
  tab.press("5")
  expect trays(tab) == "EFMT GIRVZ HJPSY ANOUWX BCDKLQ"
  tab.press("backspace")
  expect trays(tab) == first_opening
}

test "Escape puts a letter back, and the browser's own shortcuts don't pick one up" {
  tab = open_tab("/")
  for key in ["k", "escape", "5", "ctrl+f", "5"] { tab.press(key) }
  expect trays(tab) == first_opening
}

test "only the five keys perform, and one that's held down taps once" {
  tab = open_tab("/")
  tab.click("Curtain up")
  tab.key_down("1")
  tab.key_repeat("1")
  tab.key_up("1")
  for key in ["h", "6", "0"] { tab.press(key) }
  expect tab.texts(css(".cue-letter.next")) == ["H3"]
  for key in ["2", "backspace", "3", "1"] { tab.press(key) }
  expect bubble(tab) == ["THE"]
}

test "a Space that's held down ends the word, and doesn't press the button that has the focus" {
  tab = open_tab("/")
  tab.click("Ad lib")
  for key in ["4", "space", "1", "3", "1"] { tab.press(key) }
  tab.focus("Clear")
  tab.key_down("space")
  tab.key_repeat("space")
  tab.key_up("space")
  expect tab.texts(css(".transcript")) == ["A THE"]
}
