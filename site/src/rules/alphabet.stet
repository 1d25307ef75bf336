// Letters, and the words that they spell. The rules know only capitals.

pub const letter_count = 26

pub type Letter = u8 where 'A' <= it <= 'Z'
pub type Word = Text where it.size > 0 and it.bytes.all(byte => 'A' <= byte <= 'Z')

// Reads text that is one letter in either case, such as the name of a key.
pub fn parse_letter(text: Str) -> Letter? {
  if text.size != 1 { return none }
  Letter.of(text.upper_ascii()[0])
}

pub fn parse_word(text: Str) -> Word? { Word.of(text.upper_ascii()) }

expect parse_letter("k") == some('K')
expect parse_letter("Enter") is none and parse_letter("3") is none and parse_letter("é") is none
expect parse_word("King") == some("KING")
expect parse_word("") is none and parse_word("don't") is none
