// Which play is on, and how its letters are dealt.
import storage
import ../rules/division { Division }
import ../rules/progress { Entry, Progress }
import ../rules/repertoire { PlayNumber, play_numbered }
import ../rules/stars { Stars }

live saved = storage.slot("progress", Progress {})
pub live career = @saved.value

// These are the tab's own, so that another tab can't change the play in the middle of a show.
pub var number: PlayNumber = @career.current
pub live play = play_numbered(@number)
pub var division = division_as_left()

pub live score = @play.script.score(@division)
pub live is_word_perfect = @score == @play.script.cues.size
pub live letters_moved = @play.letters_moved(@division)

fn division_as_left() -> Division { @career.plays.get(@number)?.division else @play.opening }

pub fn open(chosen: PlayNumber) {
  @number = chosen
  deal(division_as_left())
}

pub fn deal(dealt: Division) {
  @division = dealt
  save()
}

pub fn save(earned: Stars = 0) {
  (playing, entry) = (@number, Entry { title: @play.title, division: @division, best: earned })
  @saved.change(it => it.record(playing, entry))
}
