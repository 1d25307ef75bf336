// The ways in which a script can come out wrong, in a form that's quick to search. Nothing here is
// trusted: the troupe's own rule checks whatever a search finds.
import ./alphabet { Letter, Word, letters_in }
import ./division { Division }
import ./prompter { pairs_to_part }
import ./troupe { Troupe }
import ./word_list { vocabulary }

// A word is lost to a higher one if each of these pairs of letters shares a puppet.
pub data Clash { pairs: List<(Letter, Letter)> }

pub fn Clash.happens_in(self, division: Division) -> Bool {
  @pairs.all(pair => division.owner(pair.0) == division.owner(pair.1))
}

pub fn Clash.has(self, letter: Letter) -> Bool {
  @pairs.any(pair => pair.0 == letter or pair.1 == letter)
}

// A division says the letters of all the words exactly when none of these happens in it. Clashes go
// by letters alone, so ITS and IT’S are one word here.
pub fn clashes_of(words: [Word], troupe: Troupe) -> List<Clash> {
  ranked = (vocabulary + troupe.guests).map(word => letters_in(word))
  var clashes = List<Clash>(), always_apart = Set<(Letter, Letter)>()
  for letters in Set.of(words.map(word => letters_in(word))) {
    for rival in ranked {
      if rival == letters { break }
      if rival.size != letters.size { continue }

      pairs = pairs_to_part(letters, rival)
      if pairs is [(one, other)] {
        always_apart.add((one, other))
        always_apart.add((other, one))
      }

      clashes.push(Clash { pairs })
    }
  }

  // If C and H have to be apart for CAT and HAT, then COAT can't be HEAT. That rules out most.
  clashes.retain(
    clash => clash.pairs.size == 1 or not clash.pairs.any(pair => always_apart.has(pair))
  )
  clashes
}

pub fn is_clear(clashes: [Clash], division: Division) -> Bool {
  not clashes.any(clash => clash.happens_in(division))
}
