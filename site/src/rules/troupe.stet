// What the troupe says for a run of taps.
import ./alphabet { Word, is_capital, letters_in, parse_word }
import ./division { Division, Puppet }

const word_list: Str = embed "words.txt"

// The words that the troupe knows in every play, from the most common to the least.
pub const vocabulary: List<Word> = parse_words(word_list)

fn parse_words(text: Str) -> List<Word> {
  text.words().list().map(word => parse_word(word) else panic("words.txt may hold only letters"))
}

// No word of the list has an apostrophe, so a search of it needn't pick out the letters.
const is_list_plain: Bool = are_plain(vocabulary)

fn are_plain(words: [Word]) -> Bool { words.all(word => word.bytes.all(is_capital)) }

// The troupe as it's cast for one play. Its guests are the words of that play that the list lacks.
pub type Troupe { pub readonly guests: List<Word> }

pub fn Troupe.new() -> Troupe {
  claim result.guests.is_empty()

  Troupe { guests: [] }
}

// The words that the list lacks, in order of first appearance.
pub spec fn strangers(words: [Word]) -> [Word] {
  claim every word: Word {
    result.has(word) == (words.has(word) and not vocabulary.has(word))
  }

  last = words.last() else return []
  earlier = words[..words.size - 1]
  if vocabulary.has(last) or earlier.has(last) {
    strangers(earlier)
  } else {
    strangers(earlier) + [last]
  }
}

pub fn Troupe.cast_for(words: [Word]) -> Troupe {
  claim result.guests == strangers(words)

  // The troupe has a word for the letters of each of these, and never spells them any other way.
  claim every word in words {
    any known in result.words() { letters_in(known) == letters_in(word) }
  }

  claim every word in words {
    every known in result.words() { letters_in(known) != letters_in(word) or words.has(known) }
  }

  var guests = List<Word>()
  for word in words {
    if not vocabulary.has(word) and not guests.has(word) { guests.push(word) }
  }

  Troupe { guests }
}

// Every word that this troupe knows, in order of rank.
pub spec fn Troupe.words(self) -> [Word] { vocabulary + @guests }

// This is asked of thousands of words at a time, so it doesn't build their fingerings.
fn is_match(word: Word, division: Division, taps: [Puppet]) -> Bool {
  proved require letters_in(word) == word
  claim result == (division.fingering(word) == taps)

  if word.size != taps.size { return false }
  for at, puppet in taps {
    if division.owner(word[at]) != puppet { return false }
  }

  true
}

// The highest-ranked word that has exactly these taps. If there's none, the troupe only mumbles.
pub fn Troupe.say(self, division: Division, taps: [Puppet]) -> Word? {
  claim result == @words().first_where(word => division.fingering(word) == taps)
  claim (result is none) == every word in @words() { division.fingering(word) != taps }
  claim if result is some(spoken) {
    division.fingering(spoken) == taps and any rank in 0..@words().size {
      @words()[rank] == spoken
        and every higher in 0..rank { division.fingering(@words()[higher]) != taps }
    }
  }

  prove is_list_plain
  if first_match(vocabulary, division, taps) is some(listed) { return listed }
  @guests.first_where(word => division.fingering(word) == taps)
}

// All the words that have exactly these taps, in order of rank.
pub fn Troupe.rivals(self, division: Division, taps: [Puppet]) -> List<Word> {
  claim result == @words().filter(word => division.fingering(word) == taps)
  claim result.first() == @say(division, taps)

  proof the_first_match_heads_the_rest(@words(), division, taps)
  proof filter_join(vocabulary, @guests, word => division.fingering(word) == taps)
  matches(vocabulary, division, taps) + @guests.filter(word => division.fingering(word) == taps)
}

proof fn the_first_match_heads_the_rest(words: [Word], division: Division, taps: [Puppet]) {
  claim words.filter(word => division.fingering(word) == taps).first()
    == words.first_where(word => division.fingering(word) == taps)
}

fn first_match(words: [Word], division: Division, taps: [Puppet]) -> Word? {
  proved require are_plain(words)
  claim result == words.first_where(word => division.fingering(word) == taps)

  words.first_where(word => is_match(word, division, taps))
}

fn matches(words: [Word], division: Division, taps: [Puppet]) -> List<Word> {
  proved require are_plain(words)
  claim result == words.filter(word => division.fingering(word) == taps)
  claim result.first() == words.first_where(word => division.fingering(word) == taps)

  words.filter(word => is_match(word, division, taps))
}

// What comes out when a word is tapped without a slip.
pub fn Troupe.say_word(self, division: Division, word: Word) -> Word? {
  @say(division, division.fingering(word))
}

pub fn Troupe.can_say(self, division: Division, word: Word) -> Bool {
  claim result == (@say(division, division.fingering(word)) == some(word))

  @say_word(division, word) == some(word)
}

// The word that's said in place of this one however the letters are dealt, as ITS is for IT’S.
pub fn Troupe.twin_of(self, word: Word) -> Word? {
  claim if result is some(twin) {
    letters_in(twin) == letters_in(word)
      and every division: Division { not @can_say(division, word) }
  }

  letters: Word = letters_in(word)
  highest = if vocabulary.has(letters) {
    letters
  } else {
    try @guests.first_where(guest => letters_in(guest) == letters)
  }

  if highest == word { return none }

  prove letters_in(highest) == letters_in(word)
  prove every division: Division { not @can_say(division, word) } by {
    a_twin_comes_first(vocabulary, @guests, word, highest, division)
  }

  highest
}

proof fn a_twin_comes_first(
  listed: [Word],
  guests: [Word],
  word: Word,
  twin: Word,
  division: Division,
) {
  spec taps = division.fingering(word)

  require are_plain(listed) and twin != word
  require if listed.has(letters_in(word)) {
    twin == letters_in(word)
  } else {
    guests.first_where(guest => letters_in(guest) == letters_in(word)) == some(twin)
  }

  claim (listed + guests).first_where(other => division.fingering(other) == taps) != some(word)

  prove division.fingering(twin) == taps
}

// A word's place in the list, where the most common is 1. A guest has none.
pub fn rank_of(word: Word) -> Int? {
  claim (result is none) == not vocabulary.has(word)
  claim if result is some(rank) { vocabulary.get(rank - 1) == some(word) }

  vocabulary.find(word).map(at => at + 1)
}

const longest_listed = vocabulary.map(word => word.size).max() else 0

const is_long_enough: Bool = vocabulary.all(word => word.size <= longest_listed)

proof fn no_word_is_longer() {
  claim every word in vocabulary { word.size <= longest_listed }

  prove is_long_enough
}

// The most taps that any word takes.
pub fn Troupe.longest_word(self) -> Int {
  claim every word in @words() { letters_in(word).size <= result }
  claim result == longest_listed or any guest in @guests { letters_in(guest).size == result }

  proof no_word_is_longer()
  var longest = longest_listed
  for at, guest in @guests {
    invariant longest >= longest_listed
      and every earlier in @guests[..at] { letters_in(earlier).size <= longest }

    longest = max(longest, letters_in(guest).size)
  }

  longest
}
