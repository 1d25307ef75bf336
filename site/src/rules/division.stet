// How the alphabet is divided among the five puppets.
import json { Json }
import random { Rng }
import ./alphabet { Letter, Word, letter_count, letters_in }

// The puppets sit on a left hand, from the little finger to the thumb, as the keys 1 to 5 do.
pub table Puppet | title: Str | number: Int {
  mouse          | "Mouse"    | 1
  fox            | "Fox"      | 2
  king           | "King"     | 3
  owl            | "Owl"      | 4
  frog           | "Frog"     | 5
}

// There is one place for each letter, so a letter can't be left out or shared.
pub data Division { owners: [Puppet; letter_count] }
pub Division is Json

pub data Move { letter: Letter, to: Puppet }

pub fn Division.owner(self, letter: Letter) -> Puppet { @owners[letter - 'A'] }

// The letters that a puppet holds, in the alphabet's order.
pub fn Division.letters_of(self, puppet: Puppet) -> List<Letter> {
  claim every letter: Letter { result.has(letter) == (@owner(letter) == puppet) }
  claim every at in 1..result.size { result[at - 1] < result[at] }

  var letters = List<Letter>()
  for letter in u8('A')..=u8('Z') {
    if @owner(letter) == puppet { letters.push(letter) }
  }

  letters
}

pub proof fn every_letter_has_exactly_one_puppet(division: Division, letter: Letter) {
  claim Puppet.all.count(puppet => division.letters_of(puppet).has(letter)) == 1
}

pub fn Division.after(self, move: Move) -> Division {
  claim result.owner(move.letter) == move.to
  claim every other: Letter { other == move.letter or result.owner(other) == @owner(other) }
  claim every goal: Division { distance(result, goal) <= distance(self, goal) + 1 }

  var owners = @owners
  owners[move.letter - 'A'] = move.to
  Division { owners }
}

// Every way to give one letter to another puppet.
pub fn Division.single_moves(self) -> List<Move> {
  claim every move: Move { result.has(move) == (move.to != @owner(move.letter)) }

  var moves = List<Move>()
  for letter in u8('A')..=u8('Z') {
    for at, to in Puppet.all {
      invariant every move: Move {
        moves.has(move)
          == ((move.letter < letter or (move.letter == letter and Int(move.to) < at))
            and move.to != @owner(move.letter))
      }

      if to != @owner(letter) { moves.push(Move { letter, to }) }
    }
  }

  moves
}

// The taps that spell a word: one for each letter, and none for an apostrophe.
pub fn Division.fingering(self, word: Word) -> List<Puppet> {
  claim result.size == letters_in(word).size
  claim every at in 0..result.size { result[at] == @owner(letters_in(word)[at]) }

  letters_in(word).bytes.map(letter => @owner(letter))
}

// How many letters the two divisions give to different puppets.
pub spec fn distance(from: Division, to: Division) -> Int {
  range_list(0, letter_count).count(at => from.owners[at] != to.owners[at])
}

// The moves that turn this division into the goal, one for each letter on which they differ.
pub fn Division.moves_to(self, goal: Division) -> List<Move> {
  claim every move: Move {
    result.has(move) == (move.to == goal.owner(move.letter) and move.to != @owner(move.letter))
  }

  claim result.size == distance(self, goal)
  claim if result.is_empty() { self == goal }

  var moves = List<Move>()
  for letter in u8('A')..=u8('Z') {
    invariant moves.size == range_list(0, letter - 'A').count(at => @owners[at] != goal.owners[at])

    if @owner(letter) != goal.owner(letter) { moves.push(Move { letter, to: goal.owner(letter) }) }
  }

  moves
}

// Reads five groups such as "ABCDE FGHIJ KLMNO PQRST UVWXYZ", which have to name each letter once.
pub fn Division.parse(text: Str) -> Division? {
  groups = text.split(' ').list()
  if groups.size != Puppet.all.size { return none }

  var division = Division { owners: [Puppet.mouse; letter_count] }
  var dealt = Set<Letter>()
  for at, puppet in Puppet.all {
    for byte in groups[at].bytes {
      letter = try Letter.of(byte)
      if dealt.has(letter) { return none }
      dealt.add(letter)
      division = division.after(Move { letter, to: puppet })
    }
  }

  if dealt.size == letter_count { division } else { none }
}

// Deals the letters at random, and as evenly as they go. Made-up plays and staging both start here,
// so a change would give saved plays other openings.
pub fn shuffle_alphabet(edit rng: Rng) -> Division {
  var owners = [Puppet.mouse; letter_count]
  for at in 0..letter_count { owners[at] = Puppet.all[at % Puppet.all.size] }
  rng.shuffle(edit owners)
  Division { owners }
}
