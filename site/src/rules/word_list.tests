test "no word is listed twice" { expect Set.of(vocabulary).size == vocabulary.size }

test "ranks count from one" {
  expect rank_of("THE") == some(1) and rank_of("FROG") == some(258)
  expect rank_of("XYZZY") is none
}
