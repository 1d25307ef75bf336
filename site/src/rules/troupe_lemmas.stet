// The facts that troupe.stet's proofs need. None of this runs. Each lemma that needs the word list
// takes it as `listed`, for the reason that word_list.stet gives.
part of troupe

// The list can be searched as it is, and only what's found needs the play's spelling.
proof fn spelling_keeps_the_taps(
  troupe: Troupe,
  listed: [Word],
  division: Division,
  taps: [Puppet],
) {
  claim troupe.words_from(listed).filter(word => division.fingering(word) == taps)
    == listed.filter(word => division.fingering(word) == taps).map(word => troupe.spelling_of(word))
      + troupe.guests.filter(word => division.fingering(word) == taps)
  claim troupe.words_from(listed).first_where(word => division.fingering(word) == taps)
    == match listed.first_where(word => division.fingering(word) == taps) {
      some(found) => some(troupe.spelling_of(found))
      none => troupe.guests.first_where(word => division.fingering(word) == taps)
    }

  spelling_keeps_the_matches(troupe, listed, division, taps)
  the_first_match_heads_the_rest(troupe.words_from(listed), division, taps)
}

proof fn spelling_keeps_the_matches(
  troupe: Troupe,
  listed: [Word],
  division: Division,
  taps: [Puppet],
) {
  claim listed
      .map(word => troupe.spelling_of(word))
      .filter(word => division.fingering(word) == taps)
    == listed.filter(word => division.fingering(word) == taps).map(word => troupe.spelling_of(word))

  if listed.size > 0 {
    last = listed[listed.size - 1]
    prove division.fingering(troupe.spelling_of(last)) == division.fingering(last)
    spelling_keeps_the_matches(troupe, listed[..listed.size - 1], division, taps)
  }
}

proof fn the_first_match_heads_the_rest(words: [Word], division: Division, taps: [Puppet]) {
  claim words.filter(word => division.fingering(word) == taps).first()
    == words.first_where(word => division.fingering(word) == taps)
}

proof fn a_twin_comes_first(
  troupe: Troupe,
  listed: [Word],
  word: Word,
  twin: Word,
  division: Division,
) {
  spec taps = division.fingering(word)

  require are_plain(listed) and twin != word
  require if is_listed_in(listed, word) {
    twin == troupe.spelling_of(letters_in(word))
  } else {
    troupe.guests.first_where(guest => letters_in(guest) == letters_in(word)) == some(twin)
  }

  claim troupe.words_from(listed).first_where(other => division.fingering(other) == taps)
    != some(word)

  prove division.fingering(twin) == taps
}

proof fn no_word_is_longer(troupe: Troupe, listed: [Word], longest: Int) {
  require every word in listed { word.size <= longest }
  require every guest in troupe.guests { letters_in(guest).size <= longest }
  claim every word in troupe.words_from(listed) { letters_in(word).size <= longest }
}

proof fn the_script_sets_the_spelling(troupe: Troupe, listed: [Word], words: [Word]) {
  require are_plain(listed)
  require every word: Word {
    troupe.guests.has(word) == (words.has(word) and not is_listed_in(listed, word))
  }

  require every word: Word {
    troupe.stand_ins.has(word)
      == (words.has(word) and is_listed_in(listed, word) and letters_in(word) != word)
  }

  claim every plain: Word {
    if is_listed_in(listed, plain)
        and any word in words { word != plain and letters_in(word) == plain } {
      troupe.spelling_of(plain) != plain and words.has(troupe.spelling_of(plain))
    } else {
      troupe.spelling_of(plain) == plain
    }
  }

  claim every word in words {
    any known in troupe.words_from(listed) { letters_in(known) == letters_in(word) }
  }

  claim every word in words {
    every known in troupe.words_from(listed) {
      letters_in(known) != letters_in(word) or words.has(known)
    }
  }
}
