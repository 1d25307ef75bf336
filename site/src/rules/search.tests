import ./alphabet { Word }
import ./clash { clashes_of }
import ./helpers { bears, written_plays }
import ./troupe { Troupe }
import ./word_list { vocabulary }

fn words_missed(words: [Word]) -> List<Word> {
  troupe = Troupe.cast_for(words)
  var rng = random.new(1)
  division = best_try(clashes_of(words, troupe), edit rng)
  words.filter(word => not troupe.can_say(division, word))
}

test "an answer is found for each written play, and for sixty words with guests" {
  for cues in written_plays().map(play => play.script.cues) + [bears.read().cues] {
    expect words_missed(cues.map(cue => cue.word)).is_empty()
  }
}

// Words taken at random rank far lower than a story's, so hardly any other division says them all.
test "an answer is found for sixty words that a hidden division says" {
  set_time_limit(120s)
  var rng = random.new(each(100..120))
  hidden = shuffle_alphabet(edit rng)
  words = rng.sample(vocabulary.filter(word => Troupe().can_say(hidden, word)), 60)
  expect words_missed(words).is_empty()
}

test "where six puppets would be needed, the best try misses one word" {
  expect words_missed(["NO", "SO", "DO", "GO", "HO"]).size == 1
}
