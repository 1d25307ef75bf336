// What the critics make of a performance.

pub const max_stars = 3

pub type Stars = Int where 0 <= it <= max_stars

pub data Tally { right: Size, words: Size, letters_moved: Int, par: Int }

// One star is for nine words in ten, two are for every word, and three for doing that within par.
pub fn Tally.stars(self) -> Stars {
  claim (result >= 1) == ((@words - @right) * 10 <= @words)
  claim (result >= 2) == (@right == @words)
  claim (result == 3) == (@right == @words and @letters_moved <= @par)

  if @right == @words {
    return if @letters_moved <= @par { 3 } else { 2 }
  }

  if @right * 10 >= @words * 9 { 1 } else { 0 }
}

pub proof fn doing_better_never_costs_a_star(worse: Tally, better: Tally) {
  require better.words == worse.words and better.par == worse.par
  require 0 <= worse.right <= better.right <= better.words
  require better.letters_moved <= worse.letters_moved
  claim better.stars() >= worse.stars()
}

expect Tally { right: 20, words: 20, letters_moved: 3, par: 3 }.stars() == 3
expect Tally { right: 20, words: 20, letters_moved: 4, par: 3 }.stars() == 2
expect Tally { right: 19, words: 20, letters_moved: 0, par: 3 }.stars() == 1
expect Tally { right: 18, words: 20, letters_moved: 9, par: 3 }.stars() == 1
expect Tally { right: 17, words: 20, letters_moved: 0, par: 3 }.stars() == 0
