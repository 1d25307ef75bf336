import ./helpers { bewitched, in_order }
import ./word_list { vocabulary }

test "the troupe guesses at an open run, and keeps the word once it's ended" {
  var ad_lib = Improvisation(Troupe(), bewitched())
  expect ad_lib.latest() is none and ad_lib.end_word() is none
  for puppet in bewitched().fingering("KING") { expect ad_lib.tap(puppet) is none }
  expect ad_lib.latest()?.word == some("FROG") and ad_lib.spoken.is_empty()
  _ = ad_lib.end_word()
  expect ad_lib.spoken == [Utterance { taps: [:fox, :king, :owl, :frog], word: "FROG" }]
}

test "the longest word can be tapped whole, and one more tap ends it as a mumble" {
  word = vocabulary.max_by(known => known.size) else panic("there are no words")
  var ad_lib = Improvisation(Troupe(), in_order())
  for puppet in in_order().fingering(word) { expect ad_lib.tap(puppet) is none }
  expect ad_lib.latest()?.word == some(word)
  expect ad_lib.tap(:owl) is some(mumble) and mumble.word is none
}

test "a run may be as long as the longest guest" {
  var ad_lib = Improvisation(Troupe.cast_for(["HIPPOPOTAMUS", "MAYA"]), in_order())
  for puppet in in_order().fingering("HIPPOPOTAMUS") { expect ad_lib.tap(puppet) is none }
  expect ad_lib.latest()?.word == some("HIPPOPOTAMUS")
  expect ad_lib.tap(:owl) is some(mumble) and mumble.word is none
}
