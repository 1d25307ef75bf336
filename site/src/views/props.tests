import ../rules/word_list { vocabulary }

test "each prop answers to words that the troupe knows, and no word has two" {
  for prop in props { expect vocabulary.any(word => word == prop.word) }
  expect Set.of(props.map(prop => prop.word)).size == props.size
}
