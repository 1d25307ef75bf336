import test_tabs { open_tab }
import ../driver { Silence, ad_lib, tap_out }
import ../loudspeaker { Loudspeaker }

with test_tabs, Loudspeaker = Silence {}

test "each tap has its puppet's note, and the voice says the word that came out" {
  tab = open_tab("/")
  tab.click("Curtain up")
  tap_out(tab, "131 1242")
  expect Loudspeaker.play_note.calls.size == 7
  expect Loudspeaker.play_note.calls[1].args.frequency == 523.25
  expect Loudspeaker.speak.calls.map(call => call.args.text) == ["the", "frog"]
}

test "the voice says each ad-libbed word once it's ended, and hums a mumble" {
  tab = open_tab("/")
  ad_lib(tab, "1242 5555")
  expect Loudspeaker.speak.calls.map(call => call.args.text) == ["frog", "hmm"]
}

test "sound stays off after a reload" {
  tab = open_tab("/")
  tab.click("Sound")
  tab.reload()
  tab.click("Curtain up")
  tap_out(tab, "131")
  expect Loudspeaker.play_note.calls.is_empty() and Loudspeaker.speak.calls.is_empty()
}
