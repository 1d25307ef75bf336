// Turns a draft into a play. The searches only propose, and the troupe's own rule decides.
import random
import sha256
import ./alphabet { Word, letter_count, letters_in }
import ./clash { clashes_of }
import ./division { Division, Puppet, distance }
import ./draft { Reading }
import ./opening { Puzzle, max_par, propose }
import ./play { Play }
import ./script { Script }
import ./search { best_try }
import ./troupe { Troupe }

// Another division might mend a mix-up. None can part a word from a twin, which has its letters.
pub type Cause = mix_up | twin(Word)

// A word that the search's best try got wrong.
pub data Miss { word: Word, cause: Cause }

pub type Refusal = faulty | unsayable(List<Miss>) | nothing_to_mix_up
pub type Staging = staged(Play) | refused(Refusal)

pub spec fn performs(division: Division, reading: Reading) -> Bool {
  every cue in reading.cues { reading.troupe.can_say(division, cue.word) }
}

pub spec fn is_staging_of(play: Play, reading: Reading) -> Bool {
  play.title == reading.draft.title
    and play.scene == reading.draft.scene
    and play.script.cues == reading.cues
    and play.script.troupe == reading.troupe
    and 1 <= play.par() <= 4
}

// A twin is blamed only if it has the word's letters, and no division could say the word.
pub spec fn is_fair(miss: Miss, troupe: Troupe) -> Bool {
  if miss.cause is :twin(twin) {
    letters_in(twin) == letters_in(miss.word)
      and every division: Division { not troupe.can_say(division, miss.word) }
  } else {
    true
  }
}

// The opening and par depend on nothing but the script's words.
pub fn stage(reading: Reading) -> Staging {
  claim (result is :refused(:faulty)) == not reading.is_within_limits()
  claim if result is :staged(play) { is_staging_of(play, reading) }
  claim if result is :refused(:unsayable(misses)) {
    not misses.is_empty() and every miss in misses {
      is_fair(miss, reading.troupe) and any cue in reading.cues { cue.word == miss.word }
    }
  }

  claim if reading.is_within_limits() {
    (result is :refused(:nothing_to_mix_up))
      == every division: Division { performs(division, reading) }
  }

  if not reading.faults().is_empty() { return :refused(:faulty) }

  words = reading.cues.map(cue => cue.word)
  clashes = clashes_of(words, reading.troupe)
  var rng = random.new(sha256.sha256(words.join(" ")).load_le64(0))
  tried = best_try(clashes, edit rng)
  script = Script.assemble(reading.cues, tried, reading.troupe)
    else return :refused(:unsayable(misses_of(words, reading.troupe, tried)))

  if script.score(huddle) == script.cues.size {
    prove every division: Division { performs(division, reading) } by {
      the_huddle_is_worst(reading, division)
    }

    return :refused(:nothing_to_mix_up)
  }

  if propose(clashes, tried, edit rng) is some(puzzle) and mount(reading, puzzle) is some(play) {
    return :staged(play)
  }

  :staged(mount(reading, first_slip(script)) else panic("the first slip spoils nothing"))
}

// Each wrong word is listed once, in order of first appearance.
fn misses_of(words: [Word], troupe: Troupe, tried: Division) -> List<Miss> {
  claim result.is_empty() == every word in words { troupe.can_say(tried, word) }
  claim every miss in result { words.has(miss.word) and is_fair(miss, troupe) }

  var misses = List<Miss>()
  for word in words {
    if troupe.can_say(tried, word) or misses.any(miss => miss.word == word) { continue }

    cause: Cause = if troupe.twin_of(word) is some(twin) { :twin(twin) } else { :mix_up }
    misses.push(Miss { word, cause })
  }

  misses
}

// Returns none unless the answer gets every word right, and the opening is within par and doesn't.
fn mount(reading: Reading, puzzle: Puzzle) -> Play? {
  claim if result is some(play) { is_staging_of(play, reading) }

  script = try Script.assemble(reading.cues, puzzle.known, reading.troupe)
  play = try Play.assemble(reading.draft.title, reading.draft.scene, script, puzzle.opening)
  if play.par() <= max_par { play } else { none }
}

// With every letter on one puppet, whatever can be mixed up is.
const huddle = Division { owners: [Puppet.mouse; letter_count] }

proof fn the_huddle_is_worst(reading: Reading, division: Division) {
  require performs(huddle, reading)
  claim performs(division, reading)

  prove every cue in reading.cues { reading.troupe.can_say(division, cue.word) } by {
    a_word_that_survives_the_huddle_is_safe(reading.troupe, cue.word, division)
  }
}

proof fn a_word_that_survives_the_huddle_is_safe(troupe: Troupe, word: Word, division: Division) {
  require troupe.can_say(huddle, word)
  claim troupe.can_say(division, word)

  prove every other: Word {
    if division.fingering(other) == division.fingering(word) {
      huddle.fingering(other) == huddle.fingering(word)
    }
  }
}

// The last resort, which moves letters into the huddle until one of them spoils a word.
fn first_slip(script: Script) -> Puzzle {
  var known = script.known
  for move in script.known.moves_to(huddle) {
    opening = known.after(move)
    if script.score(opening) < script.cues.size { return Puzzle { opening, known } }
    known = opening
  }

  panic("the huddle spoils nothing")
}
