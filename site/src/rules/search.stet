// Looks for a division in which no clash happens. It makes the best single move again and again.
// When no move helps, the clashes that are left count for more, until one does.
import random { Rng }
import ./alphabet { Letter, letter_count }
import ./clash { Clash }
import ./division { Division, Move, Puppet, shuffle_alphabet }

// The limit is on work and not on time, so that every browser comes to the same answer.
const max_steps = 10_000
const max_clashes_weighed = 10_000_000

// The first division with no clash, or else the one with the fewest.
pub fn best_try(clashes: [Clash], edit rng: Rng) -> Division {
  var division = shuffle_alphabet(edit rng)
  var best = division, fewest = clashes.size
  var weights = List.filled(clashes.size, i32(1))
  for _ in 0..min(max_steps, max_clashes_weighed / max(clashes.size, 1)) {
    outlook = survey(clashes, weights, division)
    if outlook.happening.is_empty() { return division }
    if outlook.happening.size < fewest {
      best = division
      fewest = outlook.happening.size
    }

    moves = outlook.best_moves(division)
    move = rng.choice(moves) else panic("a clash has no letters")
    if outlook.gain(move) >= 0 { division = division.after(move) }
    if outlook.gain(move) <= 0 {
      for at in outlook.happening { weights[at] += 1 }
    }
  }

  best
}

// What each single move would do.
data Outlook {
  // The positions of the clashes that happen now.
  happening: List<Int> = [],
  // The weight of the clashes that would end if a letter left its puppet.
  ended: [Int; letter_count] = [0; letter_count],
  // The weight of those that would begin if it went to each of the others.
  begun: [[Int; 5]; letter_count] = [[0; 5]; letter_count],
}

fn survey(clashes: [Clash], weights: [i32], division: Division) -> Outlook {
  var outlook = Outlook {}
  for at, clash in clashes {
    if clash.pairs.find_where(pair => division.owner(pair.0) != division.owner(pair.1))
        is some(apart) {
      (one, other) = clash.pairs[apart]
      if would_happen(clash, division, one, division.owner(other)) {
        outlook.begun[one - 'A'][Int(division.owner(other))] += weights[at]
      }

      if would_happen(clash, division, other, division.owner(one)) {
        outlook.begun[other - 'A'][Int(division.owner(one))] += weights[at]
      }
    } else {
      outlook.happening.push(at)
      for letter in u8('A')..=u8('Z') {
        if clash.has(letter) { outlook.ended[letter - 'A'] += weights[at] }
      }
    }
  }

  outlook
}

// This is asked millions of times, so it doesn't build the division that the move would give.
fn would_happen(clash: Clash, division: Division, moved: Letter, to: Puppet) -> Bool {
  clash.pairs.all(pair => {
    one = if pair.0 == moved { to } else { division.owner(pair.0) }
    other = if pair.1 == moved { to } else { division.owner(pair.1) }
    one == other
  })
}

fn Outlook.gain(self, move: Move) -> Int {
  @ended[move.letter - 'A'] - @begun[move.letter - 'A'][Int(move.to)]
}

// Of the moves that end a clash, those that gain the most.
fn Outlook.best_moves(self, division: Division) -> List<Move> {
  moves = division.single_moves().filter(move => @ended[move.letter - 'A'] > 0)
  most = moves.map(move => @gain(move)).max()
  moves.filter(move => some(@gain(move)) == most)
}
