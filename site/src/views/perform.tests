import test_tabs { BrowserTab, css, open_tab, wait }
import ../driver {
  Silence, bubble, first_opening, give, mend_first_play, mended_taps, mix_ups, review, rivals,
  tally, tap_out, trays, watch_performance,
}
import ../loudspeaker { Loudspeaker }

with test_tabs, Loudspeaker = Silence {}

fn curtain_up() -> BrowserTab {
  tab = open_tab("/")
  tab.click("Curtain up")
  tab
}

test "the right taps turn the king into a frog" {
  tab = curtain_up()
  tap_out(tab, "131 124")
  expect bubble(tab) == ["THE"] and rivals(tab) == ["THE #1", "EYE #324"]
  expect tab.texts(css(".cue-letter")) == ["K1", "I2", "N4", "G2"]
  expect tab.texts(css(".cue-letter.next")) == ["G2"]
  tab.click(css(".puppet.of-fox"))
  expect bubble(tab) == ["FROG", "instead of KING"] and rivals(tab) == ["FROG #258", "KING #259"]
  expect mix_ups(tab) == ["FROG"] and tally(tab) == ["2 of 13 words spoken", "1 right"]
}

test "an unrehearsed play gets tomatoes" {
  tab = curtain_up()
  tap_out(tab, "131 1242 111 4 1242 1233 11 21 3425 131 1242 244 3411")
  expect review(tab) == [
    "Audience baffled ☆☆☆",
    "The troupe got 9 of 13 words right. We were promised KING, and got FROG.",
  ]
  expect tab.texts(css(".tribute")) == ["🍅", "🍅", "🍅"]
}

test "a play that's mended at par gets three stars, which further taps don't change" {
  tab = open_tab("/")
  mend_first_play(tab)
  tab.click("Curtain up")
  tap_out(tab, "{mended_taps} 555")
  expect review(tab) == ["A triumph! ★★★", "Every word was right, with 2 letters moved."]
  expect tab.count(css(".tribute", text: "🌹")) == 12
  tab.click("Encore")
  expect tally(tab) == ["0 of 13 words spoken", "0 right"] and tab.count(css(".tribute")) == 0
}

test "a letter over par costs a star" {
  tab = open_tab("/")
  mend_first_play(tab)
  give(tab, "Q", 1)
  watch_performance(tab)
  expect review(tab) == [
    "Word perfect! ★★☆",
    "Every word was right, with 3 letters moved. Do it with 2 for a third star.",
  ]
}

test "a slip is blamed on the finger" {
  tab = open_tab("/")
  mend_first_play(tab)
  tab.click("Curtain up")
  tap_out(tab, "111{mended_taps[3..]}")
  expect mix_ups(tab) == ["MET"]
  expect review(tab)
    == ["So very nearly ★☆☆", "The troupe got 12 of 13 words right. A finger slipped in 1 word."]
}

test "taps that spell nothing are mumbled, and can be undone" {
  tab = curtain_up()
  tap_out(tab, "131 555")
  expect tab.texts(css(".slipped")) == ["K1", "I2", "N4"]
  tap_out(tab, "5")
  expect bubble(tab) == ["mmf?", "instead of KING"] and rivals(tab).is_empty()
  tab.click("Undo")
  expect bubble(tab) == ["THE"] and mix_ups(tab).is_empty()
}

test "a tile taps its puppet during a performance, and stays where it is" {
  tab = curtain_up()
  for letter in "THE".chars { tab.click("Letter {letter}") }
  expect bubble(tab) == ["THE"] and trays(tab) == first_opening
}

test "a performance outlasts a click on its own tab, but not a rehearsal" {
  tab = curtain_up()
  tap_out(tab, "131 1")
  tab.click("Perform")
  expect tally(tab)[0] == "1 of 13 words spoken"
  tab.click("Rehearse")
  give(tab, "H", 4)
  tab.click("Letter T")
  tab.click("Perform")
  expect tab.texts(css(".cue-letter")) == ["T1", "H4", "E1"]
  expect tab.count(css(".forecast, .held, .tapped")) == 0
}

test "the troupe stops tapping when the player steps in" {
  tab = curtain_up()
  tab.click("Tap it for me")
  wait(2s)
  expect tally(tab)[0] == "2 of 13 words spoken"
  tab.click(each("Pause", "Undo", "From the top", "Rehearse", "Owl, key 4"))
  place = css(".ledge, .tally, .cue-letter.next")
  stopped = tab.texts(place)
  wait(10s)
  expect tab.texts(place) == stopped
}

test "the tap that stops the troupe isn't part of the performance" {
  tab = curtain_up()
  tab.click("Tap it for me")
  tab.click("Frog, key 5")
  expect tab.texts(css(".cue-letter.tapped")) == ["T1"] and tab.is_visible("Tap it for me")
}

test "From the top discards every word and tap" {
  tab = curtain_up()
  tap_out(tab, "131 12")
  tab.click("From the top")
  expect tally(tab)[0] == "0 of 13 words spoken" and tab.texts(css(".cue-letter.next")) == ["T1"]
}

test "the puppet who's tapped is the one who nods" {
  tab = curtain_up()
  tap_out(tab, "4")
  expect tab.texts(css(".nodding")) == ["4"]
}

test "Backspace can't reopen a play that has been reviewed" {
  tab = open_tab("/")
  watch_performance(tab)
  tab.press("backspace")
  expect tally(tab) == ["13 of 13 words spoken", "9 right"]
}
