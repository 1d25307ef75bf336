import ./repertoire { play_numbered }

test "hints and a steady hand earn three stars, in written and made-up plays" {
  expect win(play_numbered(each(1, 7, 8, 1000))) == 3
}
