// What the troupe says for a run of taps.
import ./alphabet { Word, parse_word }
import ./division { Division, Puppet }

const word_list: Str = embed "words.txt"

// Every word that the troupe knows, from the most common to the least.
pub const vocabulary: List<Word> = parse_words(word_list)

fn parse_words(text: Str) -> List<Word> {
  text.words().list().map(word => parse_word(word) else panic("words.txt may hold only letters"))
}

// This is asked of thousands of words at a time, so it doesn't build their fingerings.
fn is_match(word: Word, division: Division, taps: [Puppet]) -> Bool {
  claim result == (division.fingering(word) == taps)

  if word.size != taps.size { return false }
  for at, puppet in taps {
    if division.owner(word[at]) != puppet { return false }
  }

  true
}

// The highest-ranked word that has exactly these taps. If there's none, the troupe only mumbles.
pub fn say(division: Division, taps: [Puppet]) -> Word? {
  claim (result is none) == every word in vocabulary { division.fingering(word) != taps }
  claim if result is some(spoken) {
    division.fingering(spoken) == taps and any rank in 0..vocabulary.size {
      vocabulary[rank] == spoken
        and every higher in 0..rank { division.fingering(vocabulary[higher]) != taps }
    }
  }

  vocabulary.first_where(word => is_match(word, division, taps))
}

// All the words that have exactly these taps, in order of rank.
pub fn rivals(division: Division, taps: [Puppet]) -> List<Word> {
  claim result == vocabulary.filter(word => division.fingering(word) == taps)
  claim result.first() == say(division, taps)

  proof first_of_filter(vocabulary, word => is_match(word, division, taps))
  vocabulary.filter(word => is_match(word, division, taps))
}

proof fn first_of_filter(words: [Word], is_wanted: fn(Word) -> Bool) {
  claim words.filter(is_wanted).first() == words.first_where(is_wanted)

  if words.size > 0 { first_of_filter(words[1..], is_wanted) }
}

// What comes out when a word is tapped without a slip.
pub fn say_word(division: Division, word: Word) -> Word? { say(division, division.fingering(word)) }

pub fn can_say(division: Division, word: Word) -> Bool {
  claim result == (say(division, division.fingering(word)) == some(word))

  say_word(division, word) == some(word)
}

// A word's place in the list, where the most common is 1.
pub fn rank_of(word: Word) -> Int? {
  claim (result is none) == not vocabulary.has(word)
  claim if result is some(rank) { vocabulary.get(rank - 1) == some(word) }

  vocabulary.find(word).map(at => at + 1)
}
