import test_tabs { open_tab }
import ../driver { Silence, bubble, give, rivals, tap_out, transcript }
import ../loudspeaker { Loudspeaker }

with test_tabs, Loudspeaker = Silence {}

test "the troupe guesses at each tap, and speaks when the word is ended" {
  tab = open_tab("/")
  tab.click("Ad lib")
  tap_out(tab, "4")
  expect bubble(tab) == ["A"] and transcript(tab) == ""
  tab.click("Say it")
  tap_out(tab, "1233")

  // The last key has the focus, and Space mustn't press it again.
  tab.press("space")
  tab.press("space")
  expect transcript(tab) == "A FISH" and rivals(tab) == ["FISH #291", "KISS #519", "MISS #713"]
  tab.click("Undo")
  expect transcript(tab) == "A"
  tab.click("Clear")
  expect transcript(tab) == "" and bubble(tab).is_empty()
}

test "a run that's longer than any word is mumbled" {
  tab = open_tab("/")
  tab.click("Ad lib")
  tap_out(tab, "12345 12345")
  expect transcript(tab) == "mmf?"
}

test "an ad lib starts afresh with the letters as they're now dealt" {
  tab = open_tab("/")
  tab.click("Ad lib")
  tap_out(tab, "1242")
  expect bubble(tab) == ["FROG"]
  tab.click("Rehearse")
  give(tab, "F", 2)
  tab.click("Ad lib")
  tap_out(tab, "1242")
  expect bubble(tab) == ["KING"]
}
