import ./helpers { bears, maya, molly }

test "any draft comes out of its link as it went in" (draft: Draft) {
  expect unpack(pack(draft)) == some(draft)
}

test "a link that's cut short holds no draft, wherever it's cut" {
  fragment = pack(each(maya, molly, bears))
  for size in 0..fragment.size { expect unpack(fragment[..size]) is none }
}
