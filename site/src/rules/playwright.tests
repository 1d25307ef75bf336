import ./word_list { vocabulary }

test "the troupe knows every word that a part can be given" {
  for word in words_of("{characters} {moods} {things} {places}") {
    expect vocabulary.any(known => known == word.upper_ascii()) and not "aeiou".has(word[0])
  }
}

test "a made-up play has five lines, something to mend and a par of at most four" {
  set_time_limit(120s)
  plays = List.filled_by(40, seed => invent(seed) else panic("the playwright gave up"))
  for play in plays {
    expect play.script.line_count() == 5 and 1 <= play.par() <= 4
    expect play.script.score(play.opening) < play.script.cues.size
  }

  expect Set.of(plays.map(play => play.title)).size > 35
}

test "a seed always gives the same play" { expect invent(8) == invent(8) }

// The bound on attempts counts on this, and an edit to the word list or the plot could spoil it.
test "more than one attempt in five works" {
  var rng = random.new(1), plays = 0
  for _ in 0..300 {
    if attempt(edit rng) is not none { plays += 1 }
  }

  expect plays > 60
}

test "any seed gives a play of five lines" (seed: Int) {
  expect invent(seed)?.script.line_count() == some(5)
}
