// One word of a script, and how it's read from what stands between two spaces.
import ./alphabet { Word, apostrophe, is_capital, letters_in }

part cue_lemmas

// The punctuation around a word is printed, but never tapped.
pub data Cue { word: Word, line: Int, before: Text = "", after: Text = "" }

pub fn Cue.letter_count(self) -> Int { letters_in(@word).size }

pub fn Cue.printed(self) -> Text { "{@before}{@word}{@after}" }

pub spec fn is_letter(byte: u8) -> Bool { byte is 'a'..='z' | 'A'..='Z' }

// Whether a mark starts here, with a letter on each side of it.
pub spec fn joins_letters(piece: [u8], mark: [u8], at: Int) -> Bool {
  0 < at < piece.size - mark.size
    and appears_at(piece, mark, at)
    and is_letter(piece[at - 1])
    and is_letter(piece[at + mark.size])
}

// Whether this byte is part of an apostrophe between two letters. A curly one has three bytes.
pub spec fn is_inner_apostrophe(piece: [u8], at: Int) -> Bool {
  joins_letters(piece, "'", at)
    or joins_letters(piece, "’", at)
    or joins_letters(piece, "’", at - 1)
    or joins_letters(piece, "’", at - 2)
}

// It has letters, and nothing comes between them but apostrophes, one at a time.
pub spec fn is_one_word(piece: [u8]) -> Bool {
  opaque

  (any byte in piece { is_letter(byte) }) and every last in 0..piece.size {
    every middle in 0..last {
      every first in 0..middle {
        if is_letter(piece[first]) and is_letter(piece[last]) {
          is_letter(piece[middle]) or is_inner_apostrophe(piece, middle)
        }
      }
    }
  }
}

pub spec fn as_shown(bytes: [u8]) -> [u8] {
  bytes.flat_map(byte => if byte == '\'' { "’".bytes } else { [byte.upper_ascii()] })
}

pub spec fn word_start(piece: [u8]) -> Int { piece.find_where(is_letter) else 0 }

pub spec fn word_end(piece: [u8]) -> Int { (piece.find_last_where(is_letter) else -1) + 1 }

// A piece of text from its first letter to its last, in capitals and with curly apostrophes.
pub spec fn spelling(piece: [u8]) -> [u8] { as_shown(piece[word_start(piece)..word_end(piece)]) }

const letters = ascii_set_where(c => c is 'a'..='z' | 'A'..='Z')

pub fn parse_cue(piece: Str, line: Int) -> Cue? {
  claim (result is not none) == is_one_word(piece)
  claim if result is some(cue) { cue.line == line and cue.word.bytes == spelling(piece) }

  // Each letter that was written is tapped, and nothing else is.
  claim if result is some(cue) {
    letters_in(cue.word).bytes == piece.bytes.filter(is_letter).map(byte => byte.upper_ascii())
  }

  // What stands before and after the word is kept as it was written.
  claim if result is some(cue) {
    cue.before.bytes == piece.bytes[..word_start(piece)]
      and cue.after.bytes == piece.bytes[word_end(piece)..]
  }

  start = try piece.bytes.find_in(letters)
  end = end_of_word(piece, start)

  // The KNOWN of "well-known" would be printed, and never tapped.
  if piece[end..].bytes.find_in(letters) is some(gap) {
    prove is_letter(piece[end + gap]) and gap > 0
    return none
  }

  proof replacing_shows(piece[start..end])
  proof shown_is_a_word(piece[start..end])
  proof shown_has_the_letters(piece[start..end])
  proof only_letters_between(piece, start, end)
  word = try Word.of(piece[start..end].upper_ascii().replace("'", apostrophe))
  Cue { word, line, before: piece[..start], after: piece[end..] }
}

// A word runs on past an apostrophe only if a letter comes next.
fn end_of_word(piece: [u8], start: Int) -> Int {
  proved require 0 <= start < piece.size and is_letter(piece[start])
  claim terminates
  claim start < result <= piece.size and is_letter(piece[result - 1])
  claim every at in start..result { is_letter(piece[at]) or is_inner_apostrophe(piece, at) }
  claim result == piece.size or not (is_letter(piece[result]) or is_inner_apostrophe(piece, result))

  var end = piece.skip(start, letters)
  loop {
    invariant start < end <= piece.size and is_letter(piece[end - 1])
    invariant end == piece.size or not is_letter(piece[end])

    // All that has been passed over belongs to the word.
    invariant every at in start..end { is_letter(piece[at]) or is_inner_apostrophe(piece, at) }
    decreases piece.size - end

    rest = piece[end..].strip_prefix("'") else piece[end..].strip_prefix(apostrophe) else return end
    if not (rest.first() is some(next) and letters.has(next)) { return end }
    end = piece.skip(piece.size - rest.size, letters)
  }
}
