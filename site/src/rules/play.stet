import ./division { Division, distance }
import ./script { Script }

pub type Scene = pond | night | forest | sea | hills | hall | farm

// A script, with its backdrop and the division that the player starts from.
pub data Play { title: Text, scene: Scene, script: Script, opening: Division }

// How many letters are away from the puppet that they started on. Moving one back is free.
pub fn Play.letters_moved(self, division: Division) -> Int {
  claim result == distance(@opening, division)

  @opening.moves_to(division).size
}

// Moving this many letters is known to be enough.
pub fn Play.par(self) -> Int {
  claim result == distance(@opening, @script.known)

  @letters_moved(@script.known)
}
