// What the troupe says for a run of taps.
import ./alphabet { Word, is_capital, letters_in, parse_word }
import ./division { Division, Puppet }

const word_list: Str = embed "words.txt"

// The words that the troupe knows in every play, from the most common to the least.
pub const vocabulary: List<Word> = parse_words(word_list)

fn parse_words(text: Str) -> List<Word> {
  text.words().list().map(word => parse_word(word) else panic("words.txt may hold only letters"))
}

// No word of the list has an apostrophe, so a search of it needn't pick out the letters.
const is_list_plain: Bool = are_plain(vocabulary)

fn are_plain(words: [Word]) -> Bool { words.all(word => word.bytes.all(is_capital)) }

// Whether the list has this word, but for any apostrophes.
pub fn is_listed(word: Word) -> Bool { is_in(vocabulary, word) }

// The lemmas are about any list, since the real one is too large for the prover to look into.
fn is_in(listed: [Word], word: Word) -> Bool {
  claim result == listed.has(letters_in(word))

  listed.has(letters_in(word))
}

// The troupe as it's cast for one play. A stand-in is a word of that play that takes the place of a
// listed word, as IT’S does for ITS. Its guests are the words of that play that the list lacks.
pub type Troupe { stand_ins: List<Word>, pub readonly guests: List<Word> }

pub fn Troupe.new() -> Troupe {
  claim result.guests.is_empty()
  claim every listed: Word { result.spelling_of(listed) == listed }

  Troupe { stand_ins: [], guests: [] }
}

// The words that the list lacks, in order of first appearance.
pub spec fn strangers(words: [Word]) -> [Word] {
  claim every word: Word {
    result.has(word) == (words.has(word) and not is_listed(word))
  }

  last = words.last() else return []
  earlier = words[..words.size - 1]
  if is_listed(last) or earlier.has(last) {
    strangers(earlier)
  } else {
    strangers(earlier) + [last]
  }
}

pub fn Troupe.cast_for(words: [Word]) -> Troupe {
  claim result.guests == strangers(words)

  // A listed word keeps its spelling, unless one of these is that word with apostrophes put in.
  claim every listed: Word {
    if is_listed(listed) and any word in words { word != listed and letters_in(word) == listed } {
      result.spelling_of(listed) != listed and words.has(result.spelling_of(listed))
    } else {
      result.spelling_of(listed) == listed
    }
  }

  // The troupe has a word for the letters of each of these, and never spells them any other way.
  claim every word in words {
    any known in result.words() { letters_in(known) == letters_in(word) }
  }

  claim every word in words {
    every known in result.words() { letters_in(known) != letters_in(word) or words.has(known) }
  }

  var guests = List<Word>()
  for at, word in words {
    invariant guests == strangers(words[..at])

    if not is_listed(word) and not guests.has(word) { guests.push(word) }
  }

  stand_ins = words.filter(word => is_listed(word) and letters_in(word) != word)
  troupe = Troupe { stand_ins, guests }

  // These are what the lemma requires.
  prove every word: Word {
    troupe.guests.has(word) == (words.has(word) and not is_listed(word))
  }

  prove every word: Word {
    troupe.stand_ins.has(word) == (words.has(word) and is_listed(word) and letters_in(word) != word)
  }

  prove is_list_plain
  proof the_script_sets_the_spelling(troupe, vocabulary, words)
  troupe
}

proof fn the_script_sets_the_spelling(troupe: Troupe, listed: [Word], words: [Word]) {
  require are_plain(listed)
  require every word: Word {
    troupe.guests.has(word) == (words.has(word) and not is_in(listed, word))
  }

  require every word: Word {
    troupe.stand_ins.has(word)
      == (words.has(word) and is_in(listed, word) and letters_in(word) != word)
  }

  claim every plain: Word {
    if is_in(listed, plain) and any word in words { word != plain and letters_in(word) == plain } {
      troupe.spelling_of(plain) != plain and words.has(troupe.spelling_of(plain))
    } else {
      troupe.spelling_of(plain) == plain
    }
  }

  claim every word in words {
    any known in troupe.ranking(listed) { letters_in(known) == letters_in(word) }
  }

  claim every word in words {
    every known in troupe.ranking(listed) {
      letters_in(known) != letters_in(word) or words.has(known)
    }
  }
}

// How a word of the list is shown and spoken in this play.
pub fn Troupe.spelling_of(self, listed: Word) -> Word {
  claim letters_in(result) == letters_in(listed)

  @stand_ins.first_where(word => letters_in(word) == listed) else listed
}

// Every word that this troupe knows, in order of rank.
pub spec fn Troupe.words(self) -> [Word] { @ranking(vocabulary) }

pub spec fn Troupe.ranking(self, listed: [Word]) -> [Word] {
  listed.map(word => @spelling_of(word)) + @guests
}

// This is asked of thousands of words at a time, so it doesn't build their fingerings.
fn is_match(word: Word, division: Division, taps: [Puppet]) -> Bool {
  proved require letters_in(word) == word
  claim result == (division.fingering(word) == taps)

  if word.size != taps.size { return false }
  for at, puppet in taps {
    if division.owner(word[at]) != puppet { return false }
  }

  true
}

// The highest-ranked word that has exactly these taps. If there's none, the troupe only mumbles.
pub fn Troupe.say(self, division: Division, taps: [Puppet]) -> Word? {
  claim result == @words().first_where(word => division.fingering(word) == taps)
  claim (result is none) == every word in @words() { division.fingering(word) != taps }
  claim if result is some(spoken) {
    division.fingering(spoken) == taps and any rank in 0..@words().size {
      @words()[rank] == spoken
        and every higher in 0..rank { division.fingering(@words()[higher]) != taps }
    }
  }

  proof spelling_keeps_the_taps(self, vocabulary, division, taps)
  if first_match(vocabulary, division, taps) is some(listed) { return @spelling_of(listed) }
  @guests.first_where(word => division.fingering(word) == taps)
}

// All the words that have exactly these taps, in order of rank.
pub fn Troupe.rivals(self, division: Division, taps: [Puppet]) -> List<Word> {
  claim result == @words().filter(word => division.fingering(word) == taps)
  claim result.first() == @say(division, taps)

  proof the_first_match_heads_the_rest(@words(), division, taps)
  @matches(vocabulary, division, taps)
}

// The list can be searched as it is, and only what's found needs the play's spelling.
proof fn spelling_keeps_the_taps(
  troupe: Troupe,
  listed: [Word],
  division: Division,
  taps: [Puppet],
) {
  claim troupe.ranking(listed).filter(word => division.fingering(word) == taps)
    == listed.filter(word => division.fingering(word) == taps).map(word => troupe.spelling_of(word))
      + troupe.guests.filter(word => division.fingering(word) == taps)
  claim troupe.ranking(listed).first_where(word => division.fingering(word) == taps)
    == match listed.first_where(word => division.fingering(word) == taps) {
      some(found) => some(troupe.spelling_of(found))
      none => troupe.guests.first_where(word => division.fingering(word) == taps)
    }

  spelling_keeps_the_matches(troupe, listed, division, taps)
  the_first_match_heads_the_rest(troupe.ranking(listed), division, taps)
}

proof fn spelling_keeps_the_matches(
  troupe: Troupe,
  listed: [Word],
  division: Division,
  taps: [Puppet],
) {
  claim listed
      .map(word => troupe.spelling_of(word))
      .filter(word => division.fingering(word) == taps)
    == listed.filter(word => division.fingering(word) == taps).map(word => troupe.spelling_of(word))

  if listed.size > 0 {
    last = listed[listed.size - 1]
    prove division.fingering(troupe.spelling_of(last)) == division.fingering(last)
    spelling_keeps_the_matches(troupe, listed[..listed.size - 1], division, taps)
  }
}

proof fn the_first_match_heads_the_rest(words: [Word], division: Division, taps: [Puppet]) {
  claim words.filter(word => division.fingering(word) == taps).first()
    == words.first_where(word => division.fingering(word) == taps)
}

fn first_match(words: [Word], division: Division, taps: [Puppet]) -> Word? {
  proved require are_plain(words)
  claim result == words.first_where(word => division.fingering(word) == taps)

  words.first_where(word => is_match(word, division, taps))
}

fn Troupe.matches(self, listed: [Word], division: Division, taps: [Puppet]) -> List<Word> {
  proved require are_plain(listed)
  claim result == @ranking(listed).filter(word => division.fingering(word) == taps)

  found = listed.filter(word => is_match(word, division, taps))
  prove found == listed.filter(word => division.fingering(word) == taps)
  proof spelling_keeps_the_taps(self, listed, division, taps)
  found.map(word => @spelling_of(word)) + @guests.filter(word => division.fingering(word) == taps)
}

// What comes out when a word is tapped without a slip.
pub fn Troupe.say_word(self, division: Division, word: Word) -> Word? {
  @say(division, division.fingering(word))
}

pub fn Troupe.can_say(self, division: Division, word: Word) -> Bool {
  claim result == (@say(division, division.fingering(word)) == some(word))

  @say_word(division, word) == some(word)
}

// The word that's said in place of this one however the letters are dealt, as IT’S is for ITS
// in a script that has both.
pub fn Troupe.twin_of(self, word: Word) -> Word? {
  claim if result is some(twin) {
    letters_in(twin) == letters_in(word)
      and every division: Division { not @can_say(division, word) }
  }

  letters: Word = letters_in(word)
  highest = if is_listed(word) {
    @spelling_of(letters)
  } else {
    try @guests.first_where(guest => letters_in(guest) == letters)
  }

  if highest == word { return none }

  // These are what the lemma requires.
  prove letters_in(highest) == letters_in(word)
  prove are_plain(vocabulary)
  prove if is_in(vocabulary, word) { highest == @spelling_of(letters_in(word)) }
  prove if not is_in(vocabulary, word) {
    @guests.first_where(guest => letters_in(guest) == letters_in(word)) == some(highest)
  }

  prove every division: Division { not @can_say(division, word) } by {
    a_twin_comes_first(self, vocabulary, word, highest, division)
  }

  highest
}

proof fn a_twin_comes_first(
  troupe: Troupe,
  listed: [Word],
  word: Word,
  twin: Word,
  division: Division,
) {
  spec taps = division.fingering(word)

  require are_plain(listed) and twin != word
  require if is_in(listed, word) {
    twin == troupe.spelling_of(letters_in(word))
  } else {
    troupe.guests.first_where(guest => letters_in(guest) == letters_in(word)) == some(twin)
  }

  claim troupe.ranking(listed).first_where(other => division.fingering(other) == taps) != some(word)

  prove division.fingering(twin) == taps
}

// A word's place in the list, where the most common is 1. A guest has none.
pub fn rank_of(word: Word) -> Int? {
  claim (result is none) == not is_listed(word)
  claim if result is some(rank) { vocabulary.get(rank - 1) == some(letters_in(word)) }

  vocabulary.find(letters_in(word)).map(at => at + 1)
}

const longest_listed = vocabulary.map(word => word.size).max() else 0

const is_long_enough: Bool = vocabulary.all(word => word.size <= longest_listed)

proof fn no_word_is_longer(troupe: Troupe, listed: [Word], longest: Int) {
  require every word in listed { word.size <= longest }
  require every guest in troupe.guests { letters_in(guest).size <= longest }
  claim every word in troupe.ranking(listed) { letters_in(word).size <= longest }
}

// The most taps that any word takes.
pub fn Troupe.longest_word(self) -> Int {
  claim every word in @words() { letters_in(word).size <= result }
  claim result == longest_listed or any guest in @guests { letters_in(guest).size == result }

  var longest = longest_listed
  for at, guest in @guests {
    invariant longest >= longest_listed
      and every earlier in @guests[..at] { letters_in(earlier).size <= longest }

    longest = max(longest, letters_in(guest).size)
  }

  prove is_long_enough
  proof no_word_is_longer(self, vocabulary, longest)
  longest
}
