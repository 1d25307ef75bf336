import ./helpers { in_order }

test "a word clashes with each higher word of its length, and with no other" {
  expect clashes_of(["A", "TO", "THE", "SOMETHING"], Troupe()).is_empty()
  expect clashes_of(["IN", "IN"], Troupe()).map(clash => clash.pairs)
    == [[('I', 'T'), ('N', 'O')], [('I', 'O'), ('N', 'F')]]
}

test "a guest clashes with an earlier guest" {
  troupe = Troupe.cast_for(["MOLLY", "LOLLY"])
  expect is_clear(clashes_of(["MOLLY"], troupe), in_order())
  expect not is_clear(clashes_of(["LOLLY"], troupe), in_order())
}

test "two spellings have the clashes of one" {
  troupe = Troupe.cast_for(["ITS", "IT’S"])
  expect clashes_of(["ITS", "IT’S"], troupe) == clashes_of(["IT’S"], troupe)
}

test "a division is clear exactly when it says every word" (division: Division, ranks: [u8; 4]) {
  words = ranks.map(rank => vocabulary[rank]) + ["MAYA"]
  troupe = Troupe.cast_for(words)
  expect is_clear(clashes_of(words, troupe), division)
    == words.all(word => troupe.can_say(division, word))
}

test "a word with an apostrophe clashes by its letters" (division: Division) {
  words: List<Word> = [each("I’M", "DON’T", "LOLLY’S")]
  troupe = Troupe.cast_for(["MOLLY’S", words[0]])
  expect is_clear(clashes_of(words, troupe), division) == troupe.can_say(division, words[0])
}
