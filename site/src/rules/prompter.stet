// Advice for a rehearsal: what a move would do, and which move to try.
import ./alphabet { Letter, PlainWord, Word }
import ./cue { Cue }
import ./division { Division, Move, distance }
import ./play { Play }
import ./script { Script }
import ./troupe { Troupe }

// A word is listed each time that the script uses it.
pub data Effect { mended: List<Word>, spoiled: List<Word> }

// The words that are wrong with one division, and right with the other.
pub spec fn gained(troupe: Troupe, cues: [Cue], from: Division, to: Division) -> [Word] {
  cues
    .filter(cue => not troupe.can_say(from, cue.word) and troupe.can_say(to, cue.word))
    .map(cue => cue.word)
}

pub fn compare(script: Script, before: Division, after: Division) -> Effect {
  claim script.score(after) == script.score(before) + result.mended.size - result.spoiled.size
  claim result.mended == gained(script.troupe, script.cues, before, after)
  claim result.spoiled == gained(script.troupe, script.cues, after, before)

  var mended = List<Word>(), spoiled = List<Word>()
  for at, cue in script.cues {
    invariant script.cues[..at].count(done => script.troupe.can_say(after, done.word))
      == script.cues[..at].count(done => script.troupe.can_say(before, done.word))
        + mended.size
        - spoiled.size
    invariant mended == gained(script.troupe, script.cues[..at], before, after)
    invariant spoiled == gained(script.troupe, script.cues[..at], after, before)

    (was_right, is_right) =
      (script.troupe.can_say(before, cue.word), script.troupe.can_say(after, cue.word))
    if is_right and not was_right { mended.push(cue.word) }
    if was_right and not is_right { spoiled.push(cue.word) }
  }

  // These two only make the proof quicker.
  prove script.score(after) == script.cues.count(done => script.troupe.can_say(after, done.word))
  prove script.score(before) == script.cues.count(done => script.troupe.can_say(before, done.word))
  Effect { mended, spoiled }
}

// Of the moves that lead toward the known division, the one that leaves the most words right.
pub fn hint(play: Play, division: Division) -> Move? {
  // The prompter is never at a loss while a word is wrong, or the player is over par.
  claim (result is none)
    == (distance(play.opening, division) <= distance(play.opening, play.script.known)
      and every cue in play.script.cues { play.script.troupe.can_say(division, cue.word) })
  claim if result is some(move) {
    move.to == play.script.known.owner(move.letter) and move.to != division.owner(move.letter)
  }

  if play.is_solved_by(division) { return none }
  division.moves_to(play.script.known).max_by(move => play.script.score(division.after(move)))
}

// Two rivals are told apart as soon as any one of these pairs of letters is on two puppets.
pub fn pairs_to_part(word: PlainWord, rival: PlainWord) -> List<(Letter, Letter)> {
  require word.size == rival.size
  claim every division: Division {
    (division.fingering(word) != division.fingering(rival))
      == any pair in result { division.owner(pair.0) != division.owner(pair.1) }
  }

  // Each pair is two letters that differ at one place in the words, and none is named twice.
  claim every pair in result {
    pair.0 != pair.1 and any at in 0..word.size { pair.0 == word[at] and pair.1 == rival[at] }
  }

  claim every at, pair in result {
    not result[..at].has(pair) and not result[..at].has((pair.1, pair.0))
  }

  var pairs = List<(Letter, Letter)>()
  for at in 0..word.size {
    // Each difference so far has its pair.
    invariant every earlier in 0..at {
      word[earlier] == rival[earlier]
        or pairs.has((word[earlier], rival[earlier]))
        or pairs.has((rival[earlier], word[earlier]))
    }

    own: Letter = word[at]
    other: Letter = rival[at]
    is_listed = pairs.has((own, other)) or pairs.has((other, own))
    if own != other and not is_listed { pairs.push((own, other)) }
  }

  pairs
}
