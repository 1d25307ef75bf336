import ./helpers { deal, in_order }

fn groups(division: Division) -> Text {
  Puppet.all
    .map(puppet => division.letters_of(puppet).map(letter => "{Char(letter)}").join(""))
    .join(" ")
}

test "a word's fingering follows its letters" {
  expect in_order().fingering("WALTZ") == [:frog, :mouse, :king, :owl, :frog]
}

test "a moved letter leaves one puppet and joins another" {
  expect groups(in_order().after(Move { letter: 'Z', to: :fox }))
    == "ABCDE FGHIJZ KLMNO PQRST UVWXY"
}

test "a puppet may hold every letter, or none" {
  division = deal("  ABCDEFGHIJKLMNOPQRSTUVWXYZ  ")
  expect Puppet.all.map(puppet => division.letters_of(puppet).size) == [0, 0, 26, 0, 0]
}

test "groups that drop, share or invent a letter are refused" {
  expect Division.parse("ABCDE FGHIJ KLMNO PQRST UVWXY") is none
  expect Division.parse("ABCDE FGHIJ KLMNO PQRST UVWXYZA") is none
  expect Division.parse("ABCDE FGHIJ KLMNO PQRST UVWXY?") is none
  expect Division.parse("ABCDE FGHIJ KLMNO PQRSTUVWXYZ") is none
}

test "any division reads back from its groups" (division: Division) {
  expect Division.parse(groups(division)) == some(division)
}

test "the moves to a goal reach it, and none is wasted" (start: Division, goal: Division) {
  var division = start
  for move in start.moves_to(goal) {
    expect division.after(move) != division
    division = division.after(move)
  }

  expect division == goal
}
