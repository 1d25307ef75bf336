import ./draft { Draft }
import ./helpers { bears, deal, late, maya, molly, teapot, titled }
import ./walkthrough { win }
import ./word_list { vocabulary }

fn staged(draft: Draft) -> Play {
  :staged(play) = stage(draft.read()) else panic("the draft was refused")
  play
}

fn is_mended_by_one_move(play: Play) -> Bool {
  play.opening.single_moves()
    .any(move => play.script.score(play.opening.after(move)) == play.script.cues.size)
}

fn fullest_tray(play: Play) -> Int {
  Puppet.all.map(puppet => play.opening.letters_of(puppet).size).max() else 0
}

test "no single move mends an opening, which has no overfull tray, and the hints win it" {
  play =
    staged(each(maya, bears, molly, teapot, late, titled("No? So do go!"), titled("I love you")))
  expect not is_mended_by_one_move(play) and 2 <= play.par() <= 4
  expect fullest_tray(play) <= 10 and win(play, play.opening) == 3
}

test "one wrong word will do, however far it is from most answers" {
  (script, word, rival) = each(
    ("Treasure!", "TREASURE", "PRINCESS"),
    ("I", "I", "A"),
    ("Goldilocks Cinderella", "CINDERELLA", "GOLDILOCKS"),
    ("abcdefghijkl mnopqrstuvwx", "MNOPQRSTUVWX", "ABCDEFGHIJKL"),
    ("abcdefghijkl bcdefghijklm", "BCDEFGHIJKLM", "ABCDEFGHIJKL"),
  )
  play = staged(titled(script))
  expect play.script.troupe.say_word(play.opening, word) == some(rival) and play.par() == 1

  // The last two words are alike only with A to M on one puppet.
  expect fullest_tray(play) <= if word == "BCDEFGHIJKLM" { 13 } else { 10 }
}

test "the last resort is a play with par one" {
  draft = each(maya, titled("Treasure!"))
  expect mount(draft.read(), first_slip(staged(draft).script))?.par() == some(1)
}

test "a script that needs six puppets is refused, with the word that the best try missed" {
  script = each("No? So do go, ho!", "A b c d e f")
  expect stage(titled(script).read()) is :refused(:unsayable([miss]))
    and miss.cause == :mix_up
    and script.upper_ascii().contains(miss.word)
}

test "a word with a higher twin is refused, and no other word is blamed" {
  (script, word, twin) = each(
    ("It's lost its hat.", "ITS", "IT’S"),
    ("We were so glad, and we're glad to see you, my dear old friend.", "WERE", "WE’RE"),
    ("The cat's c'ats", "C’ATS", "CAT’S"),
    ("Dad's dads", "DADS", "DAD’S"),
    ("Dads dad's", "DAD’S", "DADS"),
    ("Its hat! It's lost its hat.", "ITS", "IT’S"),
  )
  expect stage(titled(script).read()) == :refused(:unsayable([Miss { word, cause: :twin(twin) }]))
}

test "a script that no division gets wrong has nothing to mix up" {
  script = each("Something!", "To a princess: the hippopotamus.")
  expect stage(titled(script).read()) == :refused(:nothing_to_mix_up)
}

test "a draft with a fault isn't staged" {
  expect stage(each(Draft { ..maya, title: "" }, titled("I don''t")).read()) == :refused(:faulty)
}

test "the script's case doesn't change the play" {
  expect staged(Draft { ..maya, script: maya.script.upper_ascii() }) == staged(maya)
}

test "a few words of the list are staged, with no overfull tray" (ranks: [u16; 3]) {
  words = ranks.map(rank => vocabulary[Int(rank) % vocabulary.size])
  play = staged(titled("I {words.join(" ")}"))
  expect fullest_tray(play) <= 10 and win(play, play.opening) == 3
}

// Saves and links hold only the script. If this fails, a change to the searches or to the word list
// has given them all other openings.
test "a script has the opening that it had when its link was sent" {
  play = staged(maya)
  expect (play.opening, play.par()) == (deal("EHKLP BFGQX JMNZ ACORSTUY DIVW"), 4)

  // This one has a tray that's just full.
  crowded = staged(titled("Thank you"))
  expect (crowded.opening, crowded.par()) == (deal("BJQW LNRV ADEFHIKOST MUXY CGPZ"), 3)
}

test "two spellings of a word of the list are always refused" (rank: u16, place: u8) {
  listed = vocabulary[Int(rank) % vocabulary.size]
  if listed.size == 1 { return }

  at = 1 + Int(place) % (listed.size - 1)
  word: Word = "{listed[..at]}’{listed[at..]}"
  reading = titled(each("{word} {listed}", "{listed} {word}")).read()
  expect stage(reading) == :refused(:unsayable([Miss { word: listed, cause: :twin(word) }]))
  expect reading.troupe.twin_of(listed) is some(twin) and twin == word
}

test "an apostrophe in a word of the list changes nothing but its spelling" (
  rank: u16,
  place: u8,
  division: Division,
) {
  listed = vocabulary[Int(rank) % vocabulary.size]
  if listed.size == 1 { return }

  at = 1 + Int(place) % (listed.size - 1)
  word: Word = "{listed[..at]}’{listed[at..]}"
  play = staged(titled("I {word}"))
  expect play.script.troupe.guests.is_empty() and win(play, play.opening) == 3

  taps = division.fingering(listed)
  var expected = Troupe().rivals(division, taps)
  expected[expected.find(listed) else panic("a word is its own rival")] = word
  expect play.script.troupe.rivals(division, taps) == expected
}
