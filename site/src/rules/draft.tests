import ./helpers { bears, late, maya, titled }

fn faults(script: Str) -> List<Fault> { titled(script).read().faults() }

test "a draft's words are counted, and its guests listed in order" {
  reading = maya.read()
  expect reading.word_count() == 17 and reading.faults().is_empty()
  expect reading.troupe.guests == ["BIRTHDAY", "MAYA", "OSCAR"]
  expect reading.cues[2] == Cue { word: "MAYA", line: 0, after: "!" }
}

test "surplus spaces and blank lines are dropped" {
  draft = Draft { title: " For\t Maya\n", scene: :sea, script: "\n “Oh,\u{a0} no!”  \r\n \n\nNo. " }
  expect draft.read().draft == Draft { title: "For Maya", scene: :sea, script: "“Oh, no!”\nNo." }
  expect draft.read().cues.map(cue => cue.line) == [0, 0, 1]
}

test "a tidied draft reads just as it did" (draft: Draft) {
  expect draft.tidied().read() == draft.read()
}

test "each refused word is named once, without its punctuation" {
  expect faults("Zoë, don''t eat 42 hippopotamuses (42)")
    == [:refused_words(["Zoë", "don''t", "42", "hippopotamuses"])]
}

test "only punctuation may stand before or after a word" {
  expect faults("¿Hippopotamus? «oh»… (no) —yes— #one 'tis").is_empty()
  piece = each("cake🎂", "4ever", "Zoe\u{308}", "Éva", "$ten", "ice-cream", "—", "&", "a\u{200b}")
  expect faults("the {piece}") == [:refused_words([piece])]
}

test "a title has 1 to 40 characters" {
  expect Draft { ..maya, title: " " }.read().faults() == [:no_title]
  expect Draft { ..maya, title: " {"é".repeat(40)} " }.read().faults().is_empty()
  expect Draft { ..maya, title: "é".repeat(41) }.read().faults() == [:long_title(41)]
}

test "a script has 1 to 60 words, in at most 8 lines and 500 characters" {
  expect faults(" \n") == [:no_words]
  expect bears.read().faults().is_empty() and bears.read().troupe.guests == ["BEARS", "GOLDILOCKS"]
  expect faults(bears.script + " Oh!") == [:too_many_words(61)]
  expect faults("a\n\n".repeat(8)).is_empty() and faults("a\n".repeat(9)) == [:too_many_lines(9)]
  expect faults("a  \n\n a{"…".repeat(497)}").is_empty()
  expect faults("a\na{"…".repeat(498)}") == [:too_many_characters(501)]
}

test "a play may have six different guests" {
  expect faults("Maya Oscar Molly Lolly Tessa Petra Sam") == [:too_many_guests(7)]
  expect faults("Maya Oscar Molly Lolly Tessa Petra MAYA").is_empty()
}

test "every broken limit is named at once" {
  expect Draft { title: "", scene: :sea, script: "b c d e f g h 1234567890\n".repeat(21) }.read()
      .faults()
    == [
      :no_title, :too_many_words(168), :too_many_lines(21), :too_many_characters(524),
      :too_many_guests(7), :refused_words(["1234567890"]),
    ]
}

test "any change makes another play, except to the spacing or the script's case" {
  same = Draft { ..maya, title: "For  Maya ", script: "\n" + maya.script.lower_ascii() }
  expect same.fingerprint() == maya.fingerprint()

  other = each(
    Draft { ..maya, title: "For maya" },
    Draft { ..maya, scene: :sea },
    Draft { ..maya, script: maya.script.replace("!", ".") },
    Draft { ..maya, script: maya.script.replace("!\n", "! ") },
  )
  expect other.fingerprint() != maya.fingerprint()
}

test "a word may have apostrophes between its letters, and any others are punctuation" {
  reading = titled("'Tis ’rock'n’roll' don't, DON’T dogs'").read()
  expect reading.cues == [
    Cue { word: "TIS", line: 0, before: "'" },
    Cue { word: "ROCK’N’ROLL", line: 0, before: "’", after: "'" },
    Cue { word: "DON’T", line: 0, after: "," },
    Cue { word: "DON’T", line: 0 },
    Cue { word: "DOGS", line: 0, after: "'" },
  ]
  expect reading.troupe.guests == ["TIS", "ROCK’N’ROLL", "DON’T"]
}

test "nothing but one apostrophe may come between two letters" {
  piece = each("don''t", "don'’t", "don‘t", "don`t", "donʼt", "a'-b", "a-'b", "Zoë's", "90's", "'")
  expect faults("the {piece}") == [:refused_words([piece])]
}

test "an apostrophe is one character, and isn't a letter" {
  mark = each("'", "’")
  expect faults("grandmother{mark}s {"a{mark}".repeat(11)}a").is_empty()
  expect faults("hippopotamus{mark}s") == [:refused_words(["hippopotamus{mark}s"])]
  expect faults("I{mark}m{"!".repeat(497)}").is_empty()
  expect faults("I{mark}m{"!".repeat(498)}") == [:too_many_characters(501)]
}

test "swapping apostrophes makes the same play only inside the script's words" {
  (from, to) = each(("'", "’"), ("’", "'"))
  expect Draft { ..late, script: late.script.replace(from, to) }.fingerprint() == late.fingerprint()
  expect titled("don{from}t").fingerprint() != titled("dont").fingerprint()
  expect titled("{from}Tis").fingerprint() != titled("{to}Tis").fingerprint()
  expect titled("dogs{from}").fingerprint() != titled("dogs{to}").fingerprint()
  expect Draft { ..late, title: "I{from}m" }.fingerprint()
    != Draft { ..late, title: "I{to}m" }.fingerprint()
}

table Mark | written: Str {
  letter   | "a"
  straight | "'"
  curly    | "’"
  stop     | "."
  space    | " "
  line     | "\n"
}

// Saves go by the fingerprint, and this is how it was worked out before words had apostrophes.
test "a script with no apostrophe inside a word keeps its fingerprint" (marks: List<Mark>) {
  draft = titled(marks.map(mark => mark.written).join(""))
  if ["a'a", "a’a"].any(inner => draft.script.contains(inner)) { return }

  expect draft.fingerprint()
    == codec.hex(sha256.sha256("A Trifle\npond\n{draft.tidied().script.upper_ascii()}"))
}
