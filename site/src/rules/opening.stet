// Works back from an answer to an opening that's worth mending. Moves at random would hardly ever
// spoil a long word, so this picks clashes, and makes them happen.
//
// Saves and links hold only a script, and its opening is worked out again each time. So a change to
// any number or step here, or in search.stet or clash.stet, may give plays that people already have
// another opening and par.
import random { Rng }
import ./alphabet { Letter }
import ./clash { Clash, is_clear }
import ./division { Division, Move, Puppet }

pub const max_par = 4

const attempts = 100
const max_clashes_per_attempt = 6

// An opening avoids more than ten letters in one tray, and prefers no more than eight. The page
// fits any number, but these decide the openings of saved plays, so don't tune them to the layout.
const full_tray = 10
const neat_tray = 8

pub data Puzzle { opening: Division, known: Division }

// Returns none if no attempt came within par of an answer.
pub fn propose(clashes: [Clash], answer: Division, edit rng: Rng) -> Puzzle? {
  var flawed = List<Puzzle>()
  for _ in 0..attempts {
    puzzle = attempt(clashes, answer, edit rng) else continue
    if puzzle.flaws(clashes) == (0, false, 0) { return puzzle }
    flawed.push(puzzle)
  }

  flawed.min_by(puzzle => puzzle.flaws(clashes))
}

// From the worst to the mildest: overfull trays, a single move that mends it, and untidy trays.
fn Puzzle.flaws(self, clashes: [Clash]) -> (Int, Bool, Int) {
  (
    @letters_beyond(full_tray),
    @opening.single_moves().any(move => is_clear(clashes, @opening.after(move))),
    @letters_beyond(neat_tray),
  )
}

fn Puzzle.letters_beyond(self, room: Int) -> Int {
  Puppet.all.sum(puppet => max(tray_size(@opening, puppet) - room, 0))
}

fn tray_size(division: Division, puppet: Puppet) -> Int {
  division.owners.count(owner => owner == puppet)
}

fn attempt(clashes: [Clash], answer: Division, edit rng: Rng) -> Puzzle? {
  var puzzle = Puzzle { opening: answer, known: answer }
  var tangle = Clash { pairs: [] }
  for _ in 0..rng.between(1, max_clashes_per_attempt) {
    larger = Clash { pairs: tangle.pairs + (try rng.choice(clashes)).pairs }
    opening = bring_about(larger, puzzle.opening, edit rng)
    known = approach(clashes, puzzle.known, opening)
    if opening.moves_to(known).size <= max_par {
      puzzle = Puzzle { opening, known }
      tangle = larger
    }
  }

  if tangle.pairs.is_empty() { return none }

  for letter in u8('A')..=u8('Z') {
    if not tangle.has(letter) { puzzle.even_out(clashes, letter) }
  }

  puzzle
}

// Letters only ever move up one order of the puppets, so that two pairs can't undo each other.
fn bring_about(clash: Clash, start: Division, edit rng: Rng) -> Division {
  var order = Puppet.all.map(puppet => puppet.number), division = start
  rng.shuffle(edit order)
  while not clash.happens_in(division) {
    for (one, other) in clash.pairs {
      (first, second) = (division.owner(one), division.owner(other))
      to = if order[Int(first)] < order[Int(second)] { first } else { second }
      division = division.after(Move { letter: one, to }).after(Move { letter: other, to })
    }
  }

  division
}

// Brings an answer toward the opening by each move that spoils nothing, which lowers par.
fn approach(clashes: [Clash], answer: Division, opening: Division) -> Division {
  var known = answer
  for move in answer.moves_to(opening) {
    if is_clear(clashes, known.after(move)) { known = known.after(move) }
  }

  known
}

// Gives a letter to an emptier tray in both divisions, if the answer can spare it.
fn Puzzle.even_out(edit self, clashes: [Clash], letter: Letter) {
  for to in Puppet.all.sorted_by(puppet => tray_size(@opening, puppet)) {
    if tray_size(@opening, to) + 1 >= tray_size(@opening, @opening.owner(letter)) { return }

    move = Move { letter, to }
    if is_clear(clashes, @known.after(move)) {
      self = Puzzle { opening: @opening.after(move), known: @known.after(move) }
      return
    }
  }
}
