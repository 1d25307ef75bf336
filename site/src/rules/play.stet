import ./division { Division, distance }
import ./script { Script }
import ./troupe

pub type Scene = pond | night | forest | sea | hills | hall | farm

// A script, with its backdrop and the division that the player starts from.
pub type Play {
  pub readonly title: Text,
  pub readonly scene: Scene,
  pub readonly script: Script,
  pub readonly opening: Division,
}
  // There's always something to mend.
  claim any cue in @script.cues { not troupe.can_say(@opening, cue.word) }

pub fn Play.new(title: Str, scene: Scene, take script: Script, opening: Division) -> Play {
  proved require any cue in script.cues { not troupe.can_say(opening, cue.word) }

  Play { title, scene, script, opening }
}

// How many letters are away from the puppet that they started on. Moving one back is free.
pub fn Play.letters_moved(self, division: Division) -> Int {
  claim result == distance(@opening, division)

  @opening.moves_to(division).size
}

// Moving this many letters is known to be enough.
pub fn Play.par(self) -> Int {
  claim result == distance(@opening, @script.known)
  claim result >= 1

  @letters_moved(@script.known)
}
