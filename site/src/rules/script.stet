// The words of a play, and the division that is known to perform them.
import ./alphabet { Word, apostrophe, is_capital, letters_in }
import ./division { Division }
import ./troupe { Troupe }

// One word of a script. The punctuation around it is printed, but never tapped.
pub data Cue { word: Word, line: Int, before: Text = "", after: Text = "" }

pub fn Cue.letter_count(self) -> Int { letters_in(@word).size }

pub fn Cue.printed(self) -> Text { "{@before}{@word}{@after}" }

pub type Script {
  pub readonly cues: List<Cue>,
  pub readonly known: Division,
  pub readonly troupe: Troupe,
}
  claim @cues.size > 0
  claim every cue in @cues { @troupe.can_say(@known, cue.word) }

// This is the only way to make a script, and it refuses one that `known` would get wrong.
pub fn Script.assemble(cues: [Cue], known: Division, troupe: Troupe) -> Script? {
  claim (result is none)
    == (cues.is_empty() or any cue in cues { not troupe.can_say(known, cue.word) })
  claim if result is some(script) {
    script.cues == cues and script.known == known and script.troupe == troupe
  }

  if cues.is_empty() or cues.any(cue => not troupe.can_say(known, cue.word)) { return none }
  Script { cues, known, troupe }
}

pub spec fn is_letter(byte: u8) -> Bool { byte is 'a'..='z' | 'A'..='Z' }

// Whether a mark starts here, with a letter on each side of it.
pub spec fn joins_letters(piece: [u8], mark: [u8], at: Int) -> Bool {
  0 < at < piece.size - mark.size
    and appears_at(piece, mark, at)
    and is_letter(piece[at - 1])
    and is_letter(piece[at + mark.size])
}

// Whether this byte is part of an apostrophe between two letters. A curly one has three bytes.
pub spec fn is_inner_apostrophe(piece: [u8], at: Int) -> Bool {
  joins_letters(piece, "'", at)
    or joins_letters(piece, "’", at)
    or joins_letters(piece, "’", at - 1)
    or joins_letters(piece, "’", at - 2)
}

// It has letters, and nothing comes between them but apostrophes, one at a time.
pub spec fn is_one_word(piece: [u8]) -> Bool {
  opaque

  (any byte in piece { is_letter(byte) }) and every last in 0..piece.size {
    every middle in 0..last {
      every first in 0..middle {
        if is_letter(piece[first]) and is_letter(piece[last]) {
          is_letter(piece[middle]) or is_inner_apostrophe(piece, middle)
        }
      }
    }
  }
}

pub spec fn as_shown(bytes: [u8]) -> [u8] {
  bytes.flat_map(byte => if byte == '\'' { "’".bytes } else { [byte.upper_ascii()] })
}

pub spec fn word_start(piece: [u8]) -> Int { piece.find_where(is_letter) else 0 }

pub spec fn word_end(piece: [u8]) -> Int { (piece.find_last_where(is_letter) else -1) + 1 }

// A piece of text from its first letter to its last, in capitals and with curly apostrophes.
pub spec fn spelling(piece: [u8]) -> [u8] { as_shown(piece[word_start(piece)..word_end(piece)]) }

pub spec fn is_sayable(piece: [u8], known: Division) -> Bool {
  is_one_word(piece) and every word: Word {
    if word.bytes == spelling(piece) { Troupe().can_say(known, word) }
  }
}

// Whatever stands between the spaces of a text, each with the number of its line.
pub spec fn pieces(lines: [Str]) -> [(Int, [u8])] {
  claim every piece in result { 0 <= piece.0 <= result[result.size - 1].0 < lines.size }

  last = lines.last() else return []
  pieces(lines[..lines.size - 1]) + last.word_list().map(piece => (lines.size - 1, piece))
}

// Reads a script that has no guests.
pub fn Script.parse(text: Str, known: Division) -> Script? {
  spec written = pieces(text.lines())

  // The cues are the words of the text, all of them and in order, and each keeps its line.
  claim if result is some(script) {
    script.known == known and script.cues.size == written.size and every at, cue in script.cues {
      cue.line == written[at].0 and cue.word.bytes == spelling(written[at].1)
    }
  }

  // No word falls off the page, which prints the lines up to `line_count`.
  claim if result is some(script) {
    every cue in script.cues { 0 <= cue.line < script.line_count() }
  }

  // A text is refused only if it's blank, or has something that isn't a word that `known` can say.
  claim if result is none {
    written.is_empty() or any piece in written { not is_sayable(piece.1, known) }
  }

  var cues = List<Cue>()
  lines = text.lines()
  for line, line_text in lines {
    // The cues so far are the words of the lines so far.
    invariant cues.size == pieces(lines[..line]).size
    invariant every at, cue in cues {
      cue.line == pieces(lines[..line])[at].0
        and cue.word.bytes == spelling(pieces(lines[..line])[at].1)
    }

    proof pieces_has_line(lines, line)
    for piece in line_text.words() { cues.push(try parse_cue(piece, line)) }
  }

  Script.assemble(cues, known, Troupe())
}

const letters = ascii_set_where(c => c is 'a'..='z' | 'A'..='Z')

pub fn parse_cue(piece: Str, line: Int) -> Cue? {
  claim (result is not none) == is_one_word(piece)
  claim if result is some(cue) { cue.line == line and cue.word.bytes == spelling(piece) }

  // Each letter that was written is tapped, and nothing else is.
  claim if result is some(cue) {
    letters_in(cue.word).bytes == piece.bytes.filter(is_letter).map(byte => byte.upper_ascii())
  }

  // What stands before and after the word is kept as it was written.
  claim if result is some(cue) {
    cue.before.bytes == piece.bytes[..word_start(piece)]
      and cue.after.bytes == piece.bytes[word_end(piece)..]
  }

  start = try piece.bytes.find_in(letters)
  end = end_of_word(piece, start)

  // The KNOWN of "well-known" would be printed, and never tapped.
  if piece[end..].bytes.find_in(letters) is some(gap) {
    prove is_letter(piece[end + gap]) and gap > 0
    return none
  }

  proof replacing_shows(piece[start..end])
  proof shown_is_a_word(piece[start..end])
  proof shown_has_the_letters(piece[start..end])
  proof only_letters_between(piece, start, end)
  word = try Word.of(piece[start..end].upper_ascii().replace("'", apostrophe))
  Cue { word, line, before: piece[..start], after: piece[end..] }
}

// A word runs on past an apostrophe only if a letter comes next.
fn end_of_word(piece: [u8], start: Int) -> Int {
  proved require 0 <= start < piece.size and is_letter(piece[start])
  claim terminates
  claim start < result <= piece.size and is_letter(piece[result - 1])
  claim every at in start..result { is_letter(piece[at]) or is_inner_apostrophe(piece, at) }
  claim result == piece.size or not (is_letter(piece[result]) or is_inner_apostrophe(piece, result))

  var end = piece.skip(start, letters)
  loop {
    invariant start < end <= piece.size and is_letter(piece[end - 1])
    invariant end == piece.size or not is_letter(piece[end])

    // All that has been passed over belongs to the word.
    invariant every at in start..end { is_letter(piece[at]) or is_inner_apostrophe(piece, at) }
    decreases piece.size - end

    rest = piece[end..].strip_prefix("'") else piece[end..].strip_prefix(apostrophe) else return end
    if not (rest.first() is some(next) and letters.has(next)) { return end }
    end = piece.skip(piece.size - rest.size, letters)
  }
}

proof fn pieces_has_line(lines: [Str], line: Int) {
  require 0 <= line < lines.size
  claim every piece in lines[line].word_list() { pieces(lines).has((line, piece)) }

  if line < lines.size - 1 { pieces_has_line(lines[..lines.size - 1], line) }
}

// `replace` goes from one match to the next, and `as_shown` goes byte by byte.
proof fn replacing_shows(bytes: [u8]) {
  claim bytes.upper_ascii().replace("'", "’") == as_shown(bytes)

  replacing_a_byte(bytes.upper_ascii())
  flat_map_same(
    bytes.upper_ascii(),
    byte => if byte == '\'' { "’".bytes } else { [byte] },
    bytes,
    byte => if byte == '\'' { "’".bytes } else { [byte.upper_ascii()] },
  )
}

spec fn curled(bytes: [u8]) -> [u8] {
  bytes.flat_map(byte => if byte == '\'' { "’".bytes } else { [byte] })
}

proof fn nothing_to_curl(bytes: [u8]) {
  require every byte in bytes { byte != '\'' }
  claim curled(bytes) == bytes

  if bytes.size > 0 { nothing_to_curl(bytes[..bytes.size - 1]) }
}

proof fn replacing_a_byte(bytes: [u8]) {
  decreases bytes.size
  claim bytes.replace("'", "’") == curled(bytes)

  if bytes.find_bytes("'") is some(at) {
    nothing_to_curl(bytes[..at])
    replacing_a_byte(bytes[at + 1..])
    prove bytes == bytes[..at] + "'".bytes + bytes[at + 1..]
  }
}

proof fn shown_is_a_word(bytes: [u8]) {
  require bytes.size > 0 and is_letter(bytes[0])
  require every byte in bytes { is_letter(byte) or byte == '\'' or "’".bytes.has(byte) }
  claim as_shown(bytes).size > 0 and is_capital(as_shown(bytes)[0])
  claim every byte in as_shown(bytes) { is_capital(byte) or "’".bytes.has(byte) }

  if bytes.size > 1 { shown_is_a_word(bytes[..bytes.size - 1]) }
}

proof fn shown_has_the_letters(bytes: [u8]) {
  claim as_shown(bytes).filter(is_capital)
    == bytes.filter(is_letter).map(byte => byte.upper_ascii())

  if bytes.size > 0 { shown_has_the_letters(bytes[..bytes.size - 1]) }
}

proof fn only_letters_between(piece: [u8], start: Int, end: Int) {
  require 0 <= start <= end <= piece.size
  require every at, byte in piece { start <= at < end or not is_letter(byte) }
  claim piece.filter(is_letter) == piece[start..end].filter(is_letter)

  // The punctuation after the word drops out, as that before it does.
  filter_none(piece[end..], is_letter)
}

pub fn Script.line_count(self) -> Int { @cues[@cues.size - 1].line + 1 }

// How many of the words come out right. A word counts each time that it's used.
pub fn Script.score(self, division: Division) -> Int {
  claim if division == @known { result == @cues.size }
  claim (result == @cues.size) == every cue in @cues { @troupe.can_say(division, cue.word) }

  @cues.count(cue => @troupe.can_say(division, cue.word))
}
