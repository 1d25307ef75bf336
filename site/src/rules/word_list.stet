// The built-in list of words, as it is in every play.
//
// The prover can't look into a list this large. So it proves things of any list, and then applies
// them to this one. That's why some functions, here and in troupe.stet, take the list as `listed`,
// and why the facts about this one are constants, which the build works out.
import ./alphabet { Word, is_capital, letters_in, parse_word }
import ./division { Division, Puppet }

const word_file: Str = embed "words.txt"

// The words that the troupe knows in every play, from the most common to the least.
pub const vocabulary: List<Word> = parse_words(word_file)

fn parse_words(text: Str) -> List<Word> {
  text.words().list().map(word => parse_word(word) else panic("words.txt may hold only letters"))
}

// No word of the list has an apostrophe, so a search of it needn't pick out the letters.
pub const is_list_plain: Bool = are_plain(vocabulary)

pub fn are_plain(words: [Word]) -> Bool { words.all(word => word.bytes.all(is_capital)) }

pub const longest_listed = vocabulary.map(word => word.size).max() else 0

pub const is_long_enough: Bool = vocabulary.all(word => word.size <= longest_listed)

// Whether the list has this word, but for any apostrophes.
pub fn is_listed(word: Word) -> Bool { is_listed_in(vocabulary, word) }

pub fn is_listed_in(listed: [Word], word: Word) -> Bool {
  claim result == listed.has(letters_in(word))

  listed.has(letters_in(word))
}

// A word's place in the list, where the most common is 1. A guest has none.
pub fn rank_of(word: Word) -> Int? {
  claim (result is none) == not is_listed(word)
  claim if result is some(rank) { vocabulary.get(rank - 1) == some(letters_in(word)) }

  vocabulary.find(letters_in(word)).map(at => at + 1)
}

pub fn first_match(listed: [Word], division: Division, taps: [Puppet]) -> Word? {
  proved require are_plain(listed)
  claim result == listed.first_where(word => division.fingering(word) == taps)

  listed.first_where(word => is_match(word, division, taps))
}

pub fn all_matches(listed: [Word], division: Division, taps: [Puppet]) -> List<Word> {
  proved require are_plain(listed)
  claim result == listed.filter(word => division.fingering(word) == taps)

  listed.filter(word => is_match(word, division, taps))
}

// This is asked of thousands of words at a time, so it doesn't build their fingerings.
fn is_match(word: Word, division: Division, taps: [Puppet]) -> Bool {
  proved require letters_in(word) == word
  claim result == (division.fingering(word) == taps)

  if word.size != taps.size { return false }
  for at, puppet in taps {
    if division.owner(word[at]) != puppet { return false }
  }

  true
}
