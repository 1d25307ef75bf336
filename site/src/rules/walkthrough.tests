import ./helpers { bewitched, in_order }
import ./repertoire { play_numbered }

test "hints and a steady hand earn three stars, in written and made-up plays" {
  play = play_numbered(each(1, 7, 8, 1000))
  for dealt in [play.opening, in_order(), bewitched()] { expect win(play, dealt) == 3 }
}
