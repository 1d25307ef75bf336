import ./helpers { written_plays }
import ./troupe { Troupe }

test "every play opens with something to mend, and par never falls" {
  for play in written_plays() {
    expect play.script.score(play.opening) < play.script.cues.size
  }

  expect written_plays().map(play => play.par()) == [2, 3, 3, 4, 5, 6, 7]
}

test "the first play opens with the king turned into a frog" {
  expect Troupe().say_word(written_plays()[0].opening, "KING") == some("FROG")
}

test "the made-up plays begin after the last written one" {
  expect play_numbered(1).title == "The King and the Frog"
  expect play_numbered(7).title == "The Goat Who Ate the Play"
  expect some(play_numbered(8)) == playwright.invent(8)
}

test "a written play is revived if the playwright gives up" {
  expect play_numbered(9, attempts: 0) == play_numbered(2)
}
