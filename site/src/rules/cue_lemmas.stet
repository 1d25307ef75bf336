// The facts about bytes that the proof of `parse_cue` needs. None of this runs.
part of cue

// `replace` goes from one match to the next, and `as_shown` goes byte by byte.
proof fn replacing_shows(bytes: [u8]) {
  claim bytes.upper_ascii().replace("'", "’") == as_shown(bytes)

  replacing_a_byte(bytes.upper_ascii())
  flat_map_same(
    bytes.upper_ascii(),
    byte => if byte == '\'' { "’".bytes } else { [byte] },
    bytes,
    byte => if byte == '\'' { "’".bytes } else { [byte.upper_ascii()] },
  )
}

spec fn curled(bytes: [u8]) -> [u8] {
  bytes.flat_map(byte => if byte == '\'' { "’".bytes } else { [byte] })
}

proof fn nothing_to_curl(bytes: [u8]) {
  require every byte in bytes { byte != '\'' }
  claim curled(bytes) == bytes

  if bytes.size > 0 { nothing_to_curl(bytes[..bytes.size - 1]) }
}

proof fn replacing_a_byte(bytes: [u8]) {
  decreases bytes.size
  claim bytes.replace("'", "’") == curled(bytes)

  if bytes.find_bytes("'") is some(at) {
    nothing_to_curl(bytes[..at])
    replacing_a_byte(bytes[at + 1..])
    prove bytes == bytes[..at] + "'".bytes + bytes[at + 1..]
  }
}

proof fn shown_is_a_word(bytes: [u8]) {
  require bytes.size > 0 and is_letter(bytes[0])
  require every byte in bytes { is_letter(byte) or byte == '\'' or "’".bytes.has(byte) }
  claim as_shown(bytes).size > 0 and is_capital(as_shown(bytes)[0])
  claim every byte in as_shown(bytes) { is_capital(byte) or "’".bytes.has(byte) }

  if bytes.size > 1 { shown_is_a_word(bytes[..bytes.size - 1]) }
}

proof fn shown_has_the_letters(bytes: [u8]) {
  claim as_shown(bytes).filter(is_capital)
    == bytes.filter(is_letter).map(byte => byte.upper_ascii())

  if bytes.size > 0 { shown_has_the_letters(bytes[..bytes.size - 1]) }
}

proof fn only_letters_between(piece: [u8], start: Int, end: Int) {
  require 0 <= start <= end <= piece.size
  require every at, byte in piece { start <= at < end or not is_letter(byte) }
  claim piece.filter(is_letter) == piece[start..end].filter(is_letter)

  // The punctuation after the word drops out, as that before it does.
  filter_none(piece[end..], is_letter)
}
