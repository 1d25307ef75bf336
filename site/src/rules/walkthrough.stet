// A whole play, won by taking every hint and then tapping without a slip. The page never runs this.
// It's here to prove that the rules fit together.
import ./alphabet { letter_count }
import ./division { Division, Move, distance }
import ./performance { tap_through }
import ./play { Play }
import ./prompter
import ./stars { Stars }

// `dealt` is however the player has dealt the letters before the first hint.
pub fn win(play: Play, dealt: Division) -> Stars {
  claim terminates
  claim result == 3

  play.tally(tap_through(play.script, follow_hints(play, dealt))).stars()
}

fn follow_hints(play: Play, dealt: Division) -> Division {
  claim every cue in play.script.cues { play.script.troupe.can_say(result, cue.word) }
  claim distance(play.opening, result) <= distance(play.opening, play.script.known)

  var division = dealt
  while prompter.hint(play, division) is some(move) {
    decreases distance(division, play.script.known)

    proof a_hint_is_one_step(division, play.script.known, move)
    division = division.after(move)
  }

  division
}

proof fn a_hint_is_one_step(division: Division, goal: Division, move: Move) {
  spec next = division.after(move)

  require move.to == goal.owner(move.letter) and move.to != division.owner(move.letter)

  claim distance(next, goal) == distance(division, goal) - 1

  (places, moved) = (range_list(0, letter_count), move.letter - 'A')
  count_differs_at(
    places,
    moved,
    at => next.owners.get(at) != goal.owners.get(at),
    at => division.owners.get(at) != goal.owners.get(at),
  )
}
