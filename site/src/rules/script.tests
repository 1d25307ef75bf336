import ./helpers { bewitched, in_order }

test "a script keeps its lines and its punctuation apart from its words" {
  script = Script.parse("The king!\n“A frog,”", in_order()) else panic("refused")
  expect script.cues == [
    Cue { word: "THE", line: 0 },
    Cue { word: "KING", line: 0, after: "!" },
    Cue { word: "A", line: 1, before: "“" },
    Cue { word: "FROG", line: 1, after: ",”" },
  ]
  expect script.line_count() == 2
}

test "blank lines and extra spaces neither add a word nor lose one" {
  script = Script.parse("\n the  the\tking \r\n\nfrog\n\n", in_order()) else panic("refused")
  expect script.cues.map(cue => "{cue.line} {cue.word}") == ["1 THE", "1 THE", "1 KING", "3 FROG"]
  expect script.line_count() == 4
}

test "a script is refused unless its division says every word" {
  expect Script.parse("the frog", bewitched()) is not none
  expect Script.parse("the king", bewitched()) is none
  expect Script.parse("the xyzzy", in_order()) is none
}

test "a script is refused if it has something that can't be tapped" {
  expect Script.parse(each("", "the 7", "it's"), in_order()) is none
}

test "the score counts a word each time that it's used" {
  script = Script.parse("the king the king frog", in_order()) else panic("refused")
  expect script.score(in_order()) == 5 and script.score(bewitched()) == 3
}
