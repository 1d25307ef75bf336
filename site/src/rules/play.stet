import json { Json }
import ./division { Division, distance }
import ./performance { Performance }
import ./script { Script }
import ./stars { Tally }

pub type Scene = pond | night | forest | sea | hills | hall | farm
pub Scene is Json

// A script, with its backdrop and the division that the player starts from.
pub type Play {
  pub readonly title: Text,
  pub readonly scene: Scene,
  pub readonly script: Script,
  pub readonly opening: Division,
}
  // There's always something to mend.
  claim any cue in @script.cues { not @script.troupe.can_say(@opening, cue.word) }

// This is the only way to make a play, and it refuses an opening that gets every word right.
pub fn Play.assemble(title: Str, scene: Scene, take script: Script, opening: Division) -> Play? {
  claim (result is none) == every cue in script.cues { script.troupe.can_say(opening, cue.word) }
  claim if result is some(play) {
    play.title == title
      and play.scene == scene
      and play.script == script
      and play.opening == opening
  }

  if script.score(opening) == script.cues.size { return none }
  Play { title, scene, script, opening }
}

// How many letters are away from the puppet that they started on. Moving one back is free.
pub fn Play.letters_moved(self, division: Division) -> Int {
  claim result == distance(@opening, division)

  @opening.moves_to(division).size
}

// Moving this many letters is known to be enough.
pub fn Play.par(self) -> Int {
  claim result == distance(@opening, @script.known)
  claim result >= 1

  @letters_moved(@script.known)
}

// Whether a rehearsal has nothing left to gain: every word is right, within par.
pub fn Play.is_solved_by(self, division: Division) -> Bool {
  claim result
    == (distance(@opening, division) <= distance(@opening, @script.known)
      and every cue in @script.cues { @script.troupe.can_say(division, cue.word) })

  @script.score(division) == @script.cues.size and @letters_moved(division) <= @par()
}

// What the critics go by.
pub fn Play.tally(self, performance: Performance) -> Tally {
  spec is_word_perfect = performance.is_over()
    and every at, said in performance.spoken { said.word == some(performance.script.cues[at].word) }
  claim result.right == performance.score() and result.words == performance.script.cues.size
  claim result.letters_moved == distance(@opening, performance.division)
  claim result.par == distance(@opening, @script.known)
  claim (result.stars() >= 2) == is_word_perfect
  claim (result.stars() == 3)
    == (is_word_perfect
      and distance(@opening, performance.division) <= distance(@opening, @script.known))

  Tally {
    right: performance.score(),
    words: performance.script.cues.size,
    letters_moved: @letters_moved(performance.division),
    par: @par(),
  }
}
