import ./helpers { bewitched, in_order, written_plays }
import ./troupe { Troupe }

fn a_king(division: Division) -> Performance {
  Performance(Script.parse("A king", in_order()) else panic("refused"), division)
}

fn tap_all(edit performance: Performance, taps: [Puppet]) {
  for puppet in taps { _ = performance.tap(puppet) }
}

fn follow_script(edit performance: Performance) {
  while performance.next_tap() is some(puppet) { _ = performance.tap(puppet) }
}

test "every written play comes out word for word with its known division" {
  for play in written_plays() {
    var performance = Performance(play.script, play.script.known)
    follow_script(edit performance)
    expect performance.spoken.map(said => said.word) == play.script.cues.map(cue => some(cue.word))
  }
}

test "the right taps can still give the wrong word" {
  var performance = a_king(bewitched())
  follow_script(edit performance)
  expect performance.spoken[1].word == some("FROG")
  expect performance.outcomes() == [:right, :mixed_up] and performance.score() == 1
}

test "wrong taps are spoken as they were tapped, or mumbled" {
  var performance = a_king(in_order())
  tap_all(edit performance, [:fox, :frog, :frog, :frog, :frog])
  expect performance.spoken[0].word == some("I") and performance.spoken[1].word is none
  expect performance.outcomes() == [:slipped, :slipped]
}

test "taking back removes a tap, then a word, and then nothing" {
  var performance = a_king(in_order())
  tap_all(edit performance, [:mouse, :king])
  performance.take_back()
  expect performance.spoken.size == 1 and performance.run.is_empty()
  performance.take_back()
  performance.take_back()
  expect performance == a_king(in_order())
}

test "a tap after the last word does nothing" {
  var performance = a_king(in_order())
  follow_script(edit performance)
  expect performance.tap(:owl) is none
  expect performance.is_over() and performance.run.is_empty()
}

test "a play can be finished after any taps and corrections" (steps: List<Puppet?>) {
  var performance = a_king(in_order())
  for step in steps {
    if step is some(puppet) { _ = performance.tap(puppet) } else { performance.take_back() }
  }

  follow_script(edit performance)
  expect performance.spoken.map(said => said.taps.size) == [1, 4]
}

test "a run-through gets the words wrong that the rehearsal did" {
  play = written_plays()[0]
  performance = tap_through(play.script, play.opening)
  expect performance.spoken.filter_map(said => said.word).join(" ")
    == "THE FROG MET A FROG FISH ME IT SAID THE FROG RAN SOME"
  expect performance.score() == 9
}

test "a slip in a word that would have been mixed up is still a slip" {
  var performance = a_king(bewitched())
  tap_all(edit performance, [:mouse, :fox, :king, :owl, :mouse])
  expect performance.outcomes() == [:right, :slipped]
}

test "an apostrophe takes no tap" {
  cues = [Cue { word: "ROCK’N’ROLL", line: 0 }, Cue { word: "A", line: 0 }]
  troupe = Troupe.cast_for(["ROCK’N’ROLL"])
  script = Script.assemble(cues, in_order(), troupe) else panic("refused")
  expect tap_through(script, in_order()).spoken.map(said => (said.taps.size, said.word))
    == [(9, some("ROCK’N’ROLL")), (1, some("A"))]
}
