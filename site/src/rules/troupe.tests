import ./division { Move }
import ./helpers { bewitched, deal, in_order }
import ./word_list { rank_of }

test "the king is a frog until any one of his letters is parted from the frog's" {
  expect Troupe().rivals(bewitched(), bewitched().fingering("KING")) == ["FROG", "KING"]
  expect Troupe().say_word(bewitched(), "KING") == some("FROG")
  for letter in "KINFRO".bytes {
    expect Troupe().can_say(bewitched().after(Move { letter, to: :frog }), "KING")
  }

  expect not Troupe().can_say(bewitched().after(Move { letter: 'G', to: :fox }), "KING")
}

test "a run of taps has to match a whole word" {
  expect Troupe().say(in_order(), [:owl, :fox, :mouse]) == some("THE")
  expect Troupe().say(in_order(), [:owl, :fox]) is none
  expect Troupe().say(in_order(), []) is none
}

test "one puppet alone says the most common word of each length" {
  division = deal("ABCDEFGHIJKLMNOPQRSTUVWXYZ    ")
  expect Troupe().say_word(division, "I") == some("A")
  expect Troupe().say_word(division, "OWL") == some("THE")
  expect Troupe().say_word(division, "KING") == some("THAT")
}

test "guests rank below the whole list, in order of first appearance" {
  troupe = Troupe.cast_for(["MOLLY", "AND", "LOLLY", "MAYA", "MOLLY"])
  expect troupe.guests == ["MOLLY", "LOLLY", "MAYA"]
  expect troupe.rivals(in_order(), in_order().fingering("MAYA")) == ["MAZE", "LAVA", "MAYA"]
  expect troupe.say_word(in_order(), "LOLLY") == some("MOLLY")
  expect Troupe().say_word(in_order(), "LOLLY") is none
}

test "an unlisted word with an apostrophe is a guest, and is said for the taps of its letters" {
  troupe = Troupe.cast_for(["I’M", "ROCK’N’ROLL"])
  expect in_order().fingering("I’M") == [:fox, :king] and rank_of("I’M") is none
  expect troupe.rivals(in_order(), [:fox, :king]) == ["IN", "GO", "HO", "I’M"]
  expect troupe.can_say(in_order(), "ROCK’N’ROLL") and troupe.longest_word() == 9
}

test "a word's twin is the highest word with the same letters, unless that's the word itself" {
  troupe = Troupe.cast_for(["IT’S", "DAD’S", "DADS", "DA’DS", "DONT", "DON’T", "CAN’T"])
  expect troupe.twin_of("IT’S") is none and troupe.twin_of("XYZZY") is none
  expect troupe.twin_of("ITS") == some("IT’S") and troupe.twin_of("WE’RE") == some("WERE")
  expect troupe.guests.map(guest => troupe.twin_of(guest) else "")
    == ["", "DAD’S", "DAD’S", "", "DONT", ""]
}
