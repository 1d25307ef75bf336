import ./helpers { bewitched, in_order, written_plays }

test "one move can mend one word and spoil another" {
  script = Script.parse("king I king", in_order()) else panic("refused")
  moved = bewitched().after(Move { letter: 'I', to: :mouse })
  expect compare(script, bewitched(), moved) == Effect { mended: ["KING", "KING"], spoiled: ["I"] }
}

test "following the hints mends each written play at par" {
  for play in written_plays() {
    var division = play.opening
    for _ in 0..play.par() {
      division = division.after(hint(play, division) else panic("no hint"))
    }

    expect hint(play, division) is none
  }
}

test "a pair of letters is named once, and a shared letter isn't named" {
  expect pairs_to_part("KING", "FROG") == [('K', 'F'), ('I', 'R'), ('N', 'O')]
  expect pairs_to_part("SAW", "WAS") == [('S', 'W')]
  expect pairs_to_part("FOOT", "FEET") == [('O', 'E')]
}
