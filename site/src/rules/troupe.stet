// What the troupe says for a run of taps.
import ./alphabet { Word, letters_in }
import ./division { Division, Puppet }
import ./word_list {
  all_matches, are_plain, first_match, is_list_plain, is_listed, is_listed_in, is_long_enough,
  longest_listed, vocabulary,
}

part troupe_lemmas

// The troupe as it's cast for one play. A stand-in is a word of that play that takes the place of a
// listed word, as IT’S does for ITS. Its guests are the words of that play that the list lacks.
pub type Troupe { stand_ins: List<Word>, pub readonly guests: List<Word> }

pub fn Troupe.new() -> Troupe {
  claim result.guests.is_empty()
  claim every listed: Word { result.spelling_of(listed) == listed }

  Troupe { stand_ins: [], guests: [] }
}

// How a word of the list is shown and spoken in this play.
pub fn Troupe.spelling_of(self, listed: Word) -> Word {
  claim letters_in(result) == letters_in(listed)

  @stand_ins.first_where(word => letters_in(word) == listed) else listed
}

// Every word that this troupe knows, in order of rank.
pub spec fn Troupe.words(self) -> [Word] { @words_from(vocabulary) }

// The same for any list, which is what a lemma has to be about, as word_list.stet explains.
pub spec fn Troupe.words_from(self, listed: [Word]) -> [Word] {
  listed.map(word => @spelling_of(word)) + @guests
}

// The highest-ranked word that has exactly these taps. If there's none, the troupe only mumbles.
pub fn Troupe.say(self, division: Division, taps: [Puppet]) -> Word? {
  claim result == @words().first_where(word => division.fingering(word) == taps)
  claim (result is none) == every word in @words() { division.fingering(word) != taps }
  claim if result is some(spoken) {
    division.fingering(spoken) == taps and any rank in 0..@words().size {
      @words()[rank] == spoken
        and every higher in 0..rank { division.fingering(@words()[higher]) != taps }
    }
  }

  proof spelling_keeps_the_taps(self, vocabulary, division, taps)
  if first_match(vocabulary, division, taps) is some(listed) { return @spelling_of(listed) }
  @guests.first_where(word => division.fingering(word) == taps)
}

// All the words that have exactly these taps, in order of rank.
pub fn Troupe.rivals(self, division: Division, taps: [Puppet]) -> List<Word> {
  claim result == @words().filter(word => division.fingering(word) == taps)
  claim result.first() == @say(division, taps)

  proof the_first_match_heads_the_rest(@words(), division, taps)
  proof spelling_keeps_the_taps(self, vocabulary, division, taps)
  all_matches(vocabulary, division, taps).map(listed => @spelling_of(listed))
    + @guests.filter(word => division.fingering(word) == taps)
}

// What comes out when a word is tapped without a slip.
pub fn Troupe.say_word(self, division: Division, word: Word) -> Word? {
  @say(division, division.fingering(word))
}

pub fn Troupe.can_say(self, division: Division, word: Word) -> Bool {
  claim result == (@say(division, division.fingering(word)) == some(word))

  @say_word(division, word) == some(word)
}

// The word that's said in place of this one however the letters are dealt, as IT’S is for ITS
// in a script that has both.
pub fn Troupe.twin_of(self, word: Word) -> Word? {
  claim if result is some(twin) {
    letters_in(twin) == letters_in(word)
      and every division: Division { not @can_say(division, word) }
  }

  letters: Word = letters_in(word)
  highest = if is_listed(word) {
    @spelling_of(letters)
  } else {
    try @guests.first_where(guest => letters_in(guest) == letters)
  }

  if highest == word { return none }

  // These are what the lemma requires.
  prove letters_in(highest) == letters_in(word)
  prove are_plain(vocabulary)
  prove if is_listed_in(vocabulary, word) { highest == @spelling_of(letters_in(word)) }
  prove if not is_listed_in(vocabulary, word) {
    @guests.first_where(guest => letters_in(guest) == letters_in(word)) == some(highest)
  }

  prove every division: Division { not @can_say(division, word) } by {
    a_twin_comes_first(self, vocabulary, word, highest, division)
  }

  highest
}

// The most taps that any word takes.
pub fn Troupe.longest_word(self) -> Int {
  claim every word in @words() { letters_in(word).size <= result }
  claim result == longest_listed or any guest in @guests { letters_in(guest).size == result }

  var longest = longest_listed
  for at, guest in @guests {
    invariant longest >= longest_listed
      and every earlier in @guests[..at] { letters_in(earlier).size <= longest }

    longest = max(longest, letters_in(guest).size)
  }

  prove is_long_enough
  proof no_word_is_longer(self, vocabulary, longest)
  longest
}

// The words that the list lacks, in order of first appearance.
pub spec fn guests_among(words: [Word]) -> [Word] {
  claim every word: Word {
    result.has(word) == (words.has(word) and not is_listed(word))
  }

  last = words.last() else return []
  earlier = words[..words.size - 1]
  if is_listed(last) or earlier.has(last) {
    guests_among(earlier)
  } else {
    guests_among(earlier) + [last]
  }
}

pub fn Troupe.cast_for(words: [Word]) -> Troupe {
  claim result.guests == guests_among(words)

  // A listed word keeps its spelling, unless one of these is that word with apostrophes put in.
  claim every listed: Word {
    if is_listed(listed) and any word in words { word != listed and letters_in(word) == listed } {
      result.spelling_of(listed) != listed and words.has(result.spelling_of(listed))
    } else {
      result.spelling_of(listed) == listed
    }
  }

  // The troupe has a word for the letters of each of these, and never spells them any other way.
  claim every word in words {
    any known in result.words() { letters_in(known) == letters_in(word) }
  }

  claim every word in words {
    every known in result.words() { letters_in(known) != letters_in(word) or words.has(known) }
  }

  var guests = List<Word>()
  for at, word in words {
    invariant guests == guests_among(words[..at])

    if not is_listed(word) and not guests.has(word) { guests.push(word) }
  }

  stand_ins = words.filter(word => is_listed(word) and letters_in(word) != word)
  troupe = Troupe { stand_ins, guests }

  // These are what the lemma requires.
  prove every word: Word {
    troupe.guests.has(word) == (words.has(word) and not is_listed(word))
  }

  prove every word: Word {
    troupe.stand_ins.has(word) == (words.has(word) and is_listed(word) and letters_in(word) != word)
  }

  prove is_list_plain
  proof the_script_sets_the_spelling(troupe, vocabulary, words)
  troupe
}
