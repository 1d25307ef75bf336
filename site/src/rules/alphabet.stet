// Letters, and the words that they spell. The rules know only capitals.

pub const letter_count = 26
pub const apostrophe: Str = "’"

pub type Letter = u8 where 'A' <= it <= 'Z'

// A word as it's shown and spoken, such as KING or DON’T.
pub type Word = Text
  where it.size > 0
    and is_capital(it[0])
    and it.bytes.all(byte => is_capital(byte) or apostrophe.bytes.has(byte))

// A word with no apostrophe, so that each of its bytes takes a tap.
pub type PlainWord = Word where it.bytes.all(is_capital)

pub fn is_capital(byte: u8) -> Bool { 'A' <= byte <= 'Z' }

// The letters that are tapped for a word.
pub fn letters_in(word: Word) -> PlainWord {
  claim result.bytes == word.bytes.filter(is_capital)
  claim result.size <= word.size
  claim if word.bytes.all(is_capital) { result == word }

  var letters = ""
  for byte in word.bytes {
    if is_capital(byte) { letters.push(byte) }
  }

  letters
}

// Each letter of a word, and whether an apostrophe follows it.
pub fn spell_out(word: Word) -> List<(Letter, Bool)> {
  claim result.map(letter => letter.0) == letters_in(word).bytes

  var letters = List<(Letter, Bool)>()
  for at, byte in word.bytes {
    invariant letters.map(letter => letter.0) == word.bytes[..at].filter(is_capital)

    if is_capital(byte) {
      letters.push((byte, word.bytes[at + 1..].starts_with(apostrophe)))
    }
  }

  letters
}

// Reads text that is one letter in either case, such as the name of a key.
pub fn parse_letter(text: Str) -> Letter? {
  if text.size != 1 { return none }
  Letter.of(text.upper_ascii()[0])
}

pub fn parse_word(text: Str) -> PlainWord? { PlainWord.of(text.upper_ascii()) }

expect parse_letter("k") == some('K')
expect parse_letter("Enter") is none and parse_letter("3") is none and parse_letter("é") is none
expect letters_in("ROCK’N’ROLL") == "ROCKNROLL"
expect spell_out("I’VE") == [('I', true), ('V', false), ('E', false)]
expect parse_word("King") == some("KING")
expect parse_word("") is none and parse_word("don't") is none
