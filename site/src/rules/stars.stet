// What the critics make of a performance.

pub const max_stars = 3

pub type Stars = Int where 0 <= it <= max_stars

pub data Tally { right: Int, words: Int, letters_moved: Int, par: Int }

// One star is for nine words in ten, two are for every word, and three for doing that within par.
pub fn Tally.stars(self) -> Stars {
  if @right == @words {
    return if @letters_moved <= @par { 3 } else { 2 }
  }

  if @right * 10 >= @words * 9 { 1 } else { 0 }
}

expect Tally { right: 20, words: 20, letters_moved: 3, par: 3 }.stars() == 3
expect Tally { right: 20, words: 20, letters_moved: 4, par: 3 }.stars() == 2
expect Tally { right: 19, words: 20, letters_moved: 0, par: 3 }.stars() == 1
expect Tally { right: 18, words: 20, letters_moved: 9, par: 3 }.stars() == 1
expect Tally { right: 17, words: 20, letters_moved: 0, par: 3 }.stars() == 0
