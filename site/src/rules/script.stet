// The words of a play, and the division that is known to perform them.
import ./alphabet { Word, apostrophe, letters_in }
import ./division { Division }
import ./troupe { Troupe }

// One word of a script. The punctuation around it is printed, but never tapped.
pub data Cue { word: Word, line: Int, before: Text = "", after: Text = "" }

pub fn Cue.letter_count(self) -> Int { letters_in(@word).size }

pub fn Cue.printed(self) -> Text { "{@before}{@word}{@after}" }

pub type Script {
  pub readonly cues: List<Cue>,
  pub readonly known: Division,
  pub readonly troupe: Troupe,
}
  claim @cues.size > 0
  claim every cue in @cues { @troupe.can_say(@known, cue.word) }

// This is the only way to make a script, and it refuses one that `known` would get wrong.
pub fn Script.assemble(cues: [Cue], known: Division, troupe: Troupe) -> Script? {
  claim (result is none)
    == (cues.is_empty() or any cue in cues { not troupe.can_say(known, cue.word) })
  claim if result is some(script) {
    script.cues == cues and script.known == known and script.troupe == troupe
  }

  if cues.is_empty() or cues.any(cue => not troupe.can_say(known, cue.word)) { return none }
  Script { cues, known, troupe }
}

pub spec fn is_letter(byte: u8) -> Bool { byte is 'a'..='z' | 'A'..='Z' }

// Whether a mark starts here, with a letter on each side of it.
pub spec fn joins_letters(piece: [u8], mark: [u8], at: Int) -> Bool {
  0 < at < piece.size - mark.size
    and appears_at(piece, mark, at)
    and is_letter(piece[at - 1])
    and is_letter(piece[at + mark.size])
}

// Whether this byte is part of an apostrophe between two letters. A curly one has three bytes.
pub spec fn is_inner_apostrophe(piece: [u8], at: Int) -> Bool {
  joins_letters(piece, "'", at)
    or joins_letters(piece, "’", at)
    or joins_letters(piece, "’", at - 1)
    or joins_letters(piece, "’", at - 2)
}

// It has letters, and nothing comes between them but apostrophes, one at a time.
pub spec fn is_one_word(piece: [u8]) -> Bool {
  opaque

  (any byte in piece { is_letter(byte) }) and every last in 0..piece.size {
    every middle in 0..last {
      every first in 0..middle {
        if is_letter(piece[first]) and is_letter(piece[last]) {
          is_letter(piece[middle]) or is_inner_apostrophe(piece, middle)
        }
      }
    }
  }
}

pub spec fn as_shown(bytes: [u8]) -> [u8] {
  bytes.flat_map(byte => if byte == '\'' { "’".bytes } else { [byte.upper_ascii()] })
}

// A piece of text from its first letter to its last, in capitals and with curly apostrophes.
pub spec fn spelling(piece: [u8]) -> [u8] {
  first = piece.find_where(is_letter) else return []
  last = piece.find_last_where(is_letter) else return []
  as_shown(piece[first..last + 1])
}

pub spec fn is_sayable(piece: [u8], known: Division) -> Bool {
  is_one_word(piece) and every word: Word {
    if word.bytes == spelling(piece) { Troupe().can_say(known, word) }
  }
}

// Whatever stands between the spaces of a text, each with the number of its line.
pub spec fn pieces(lines: [Str]) -> [(Int, [u8])] {
  claim every piece in result { 0 <= piece.0 <= result[result.size - 1].0 < lines.size }

  last = lines.last() else return []
  pieces(lines[..lines.size - 1]) + last.word_list().map(piece => (lines.size - 1, piece))
}

// Reads a script that has no guests.
pub fn Script.parse(text: Str, known: Division) -> Script? {
  spec written = pieces(text.lines())

  // The cues are the words of the text, all of them and in order, and each keeps its line.
  claim if result is some(script) {
    script.known == known and script.cues.size == written.size and every at, cue in script.cues {
      cue.line == written[at].0 and cue.word.bytes == spelling(written[at].1)
    }
  }

  // No word falls off the page, which prints the lines up to `line_count`.
  claim if result is some(script) {
    every cue in script.cues { 0 <= cue.line < script.line_count() }
  }

  // A text is refused only if it's blank, or has something that isn't a word that `known` can say.
  claim if result is none {
    written.is_empty() or any piece in written { not is_sayable(piece.1, known) }
  }

  var cues = List<Cue>()
  lines = text.lines()
  for line, line_text in lines {
    invariant cues.size == pieces(lines[..line]).size
    invariant every at, cue in cues {
      cue.line == pieces(lines[..line])[at].0
        and cue.word.bytes == spelling(pieces(lines[..line])[at].1)
    }

    proof pieces_has_line(lines, line)
    for piece in line_text.words() { cues.push(try parse_cue(piece, line)) }
  }

  Script.assemble(cues, known, Troupe())
}

const letters = ascii_set_where(c => c is 'a'..='z' | 'A'..='Z')

pub fn parse_cue(piece: Str, line: Int) -> Cue? {
  claim (result is not none) == is_one_word(piece)
  claim if result is some(cue) { cue.line == line and cue.word.bytes == spelling(piece) }

  start = try piece.bytes.find_in(letters)
  end = end_of_word(piece, start)

  // The KNOWN of "well-known" would be printed, and never tapped.
  if piece[end..].bytes.find_in(letters) is not none { return none }
  word = try Word.of(piece[start..end].upper_ascii().replace("'", apostrophe))
  Cue { word, line, before: piece[..start], after: piece[end..] }
}

// A word runs on past an apostrophe only if a letter comes next.
fn end_of_word(piece: [u8], start: Int) -> Int {
  var end = piece.skip(start, letters)
  loop {
    rest = piece[end..].strip_prefix("'") else piece[end..].strip_prefix(apostrophe) else return end
    if not (rest.first() is some(next) and letters.has(next)) { return end }
    end = piece.skip(piece.size - rest.size, letters)
  }
}

proof fn pieces_has_line(lines: [Str], line: Int) {
  require 0 <= line < lines.size
  claim every piece in lines[line].word_list() { pieces(lines).has((line, piece)) }

  if line < lines.size - 1 { pieces_has_line(lines[..lines.size - 1], line) }
}

pub fn Script.line_count(self) -> Int { @cues[@cues.size - 1].line + 1 }

// How many of the words come out right. A word counts each time that it's used.
pub fn Script.score(self, division: Division) -> Int {
  claim if division == @known { result == @cues.size }
  claim (result == @cues.size) == every cue in @cues { @troupe.can_say(division, cue.word) }

  @cues.count(cue => @troupe.can_say(division, cue.word))
}
