import ./division { Move }
import ./helpers { bewitched, deal, in_order }

test "no word is listed twice" { expect Set.of(vocabulary).size == vocabulary.size }

test "ranks count from one" {
  expect rank_of("THE") == some(1) and rank_of("FROG") == some(258)
  expect rank_of("XYZZY") is none
}

test "the king is a frog until any one of his letters is parted from the frog's" {
  expect rivals(bewitched(), bewitched().fingering("KING")) == ["FROG", "KING"]
  expect say_word(bewitched(), "KING") == some("FROG")
  for letter in "KINFRO".bytes {
    expect can_say(bewitched().after(Move { letter, to: :frog }), "KING")
  }

  expect not can_say(bewitched().after(Move { letter: 'G', to: :fox }), "KING")
}

test "a run of taps has to match a whole word" {
  expect say(in_order(), [:owl, :fox, :mouse]) == some("THE")
  expect say(in_order(), [:owl, :fox]) is none
  expect say(in_order(), []) is none
}

test "one puppet alone says the most common word of each length" {
  division = deal("ABCDEFGHIJKLMNOPQRSTUVWXYZ    ")
  expect say_word(division, "I") == some("A")
  expect say_word(division, "OWL") == some("THE")
  expect say_word(division, "KING") == some("THAT")
}
