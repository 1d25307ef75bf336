// Where the stage and the book share a column, the stage gives way to the start of the script. This
// guesses how much room that needs, and stage_and_book.css finds it.
import ../rules/play { Play }
import ../state/playhouse

pub view StageAndBook(children: view()) {
  <div class="show" style.--extra-rows={extra_rows(playhouse.play)}>children()</div>
}

// About this many fit across the narrowest phone.
const title_characters_per_row = 27
const characters_per_row = 22

// There's always room for one row of title, and two of the first line. This is how many more the
// play needs.
fn extra_rows(play: Play) -> Int {
  first_line = play.script.cues.filter(cue => cue.line == 0).map(cue => cue.printed())
  play.title.char_count() / title_characters_per_row + max(rows_for(first_line) - 2, 0)
}

fn rows_for(words: [Text]) -> Int {
  var rows = 1, filled = 0
  for word in words {
    if filled > 0 and filled + word.char_count() > characters_per_row {
      rows += 1
      filled = 0
    }

    filled += word.char_count() + 1
  }

  rows
}
